// The Go side of decoder.stet. It only converts between the hubheader module's types and the port's.
package main

import (
	"errors"

	"hubheader"
)

func Decode(batch []byte) (Header, error) {
	header, err := hubheader.Decode(batch)
	if err != nil {
		return Header{}, undecodable(err)
	}
	entries := make([]Entry, len(header.Entries))
	for i, entry := range header.Entries {
		entries[i] = Entry(entry)
	}
	return Header{Hub: header.Hub, Base: header.Base, Entries: entries, PayloadStart: header.Size()}, nil
}

func undecodable(err error) error {
	var version hubheader.VersionError
	switch {
	case errors.Is(err, hubheader.ErrNotBatch):
		return UndecodableNotABatch{}
	case errors.Is(err, hubheader.ErrTruncated):
		return UndecodableTruncated{}
	case errors.As(err, &version):
		return UndecodableUnknownVersion{Value: uint16(version)}
	}
	return err // The port doesn't declare any other error, so this is a panic.
}
