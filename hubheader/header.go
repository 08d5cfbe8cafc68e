// Package hubheader decodes the header of a sensor hub's batch.
//
// A batch is a 16-byte prefix, a 12-byte entry for each sensor, and then the payload. All numbers
// are unsigned and big-endian.
//
//	prefix: "HUBB" | version (2) | sensors (2) | hub (4) | base time (4)
//	entry:  sensor (4) | offset (4) | count (2) | interval (2)
//
// The package reports what a header says. Whether that's possible is for the caller to judge.
package hubheader

import (
	"bytes"
	"encoding/binary"
	"errors"
	"fmt"
)

const (
	magic      = "HUBB"
	version    = 1
	prefixSize = 16
	entrySize  = 12
)

// Header describes one batch.
type Header struct {
	Hub     uint32
	Base    uint32 // The time of each sensor's first sample, in seconds since 1970 (UTC).
	Entries []Entry
}

// Entry says where one sensor's samples are.
type Entry struct {
	Sensor   uint32
	Offset   uint32 // In bytes, from the start of the payload.
	Count    uint16 // The number of samples, which are two bytes each.
	Interval uint16 // The seconds between one sample and the next.
}

var (
	// ErrNotBatch means that the data doesn't begin as a batch does.
	ErrNotBatch = errors.New("hubheader: not a batch")
	// ErrTruncated means that the data ends before the header does.
	ErrTruncated = errors.New("hubheader: truncated header")
)

// VersionError holds the version of a batch whose format this package doesn't know.
type VersionError uint16

func (e VersionError) Error() string {
	return fmt.Sprintf("hubheader: unknown version %d", uint16(e))
}

// Size returns the header's length in bytes, which is where the payload starts.
func (h Header) Size() int {
	return prefixSize + entrySize*len(h.Entries)
}

// Decode reads the header at the start of batch. Its error is ErrNotBatch, ErrTruncated or a
// VersionError.
func Decode(batch []byte) (Header, error) {
	if len(batch) < len(magic) && bytes.HasPrefix([]byte(magic), batch) {
		return Header{}, ErrTruncated
	}
	if !bytes.HasPrefix(batch, []byte(magic)) {
		return Header{}, ErrNotBatch
	}
	if len(batch) < prefixSize {
		return Header{}, ErrTruncated
	}
	if found := binary.BigEndian.Uint16(batch[4:]); found != version {
		return Header{}, VersionError(found)
	}

	sensors := int(binary.BigEndian.Uint16(batch[6:]))
	if len(batch) < prefixSize+entrySize*sensors {
		return Header{}, ErrTruncated
	}
	header := Header{
		Hub:     binary.BigEndian.Uint32(batch[8:]),
		Base:    binary.BigEndian.Uint32(batch[12:]),
		Entries: make([]Entry, sensors),
	}
	for i := range header.Entries {
		header.Entries[i] = decodeEntry(batch[prefixSize+entrySize*i:])
	}
	return header, nil
}

func decodeEntry(data []byte) Entry {
	return Entry{
		Sensor:   binary.BigEndian.Uint32(data),
		Offset:   binary.BigEndian.Uint32(data[4:]),
		Count:    binary.BigEndian.Uint16(data[8:]),
		Interval: binary.BigEndian.Uint16(data[10:]),
	}
}
