package hubheader

import (
	"reflect"
	"testing"
)

// No two fields are alike, so reading one from the wrong place shows.
const twoSensors = "HUBB\x00\x01\x00\x02" + "\x01\x02\x03\x04" + "\xf5\x06\x07\x08" +
	"\x11\x12\x13\x14" + "\x15\x16\x17\x18" + "\x19\x1a" + "\x1b\x1c" +
	"\xa1\xa2\xa3\xa4" + "\xa5\xa6\xa7\xa8" + "\xa9\xaa" + "\xab\xac"

func TestEveryFieldIsDecoded(t *testing.T) {
	want := Header{Hub: 0x01020304, Base: 0xf5060708, Entries: []Entry{
		{Sensor: 0x11121314, Offset: 0x15161718, Count: 0x191a, Interval: 0x1b1c},
		{Sensor: 0xa1a2a3a4, Offset: 0xa5a6a7a8, Count: 0xa9aa, Interval: 0xabac},
	}}
	for _, payload := range []string{"", "a payload that's longer than an entry"} {
		got, err := Decode([]byte(twoSensors + payload))
		if err != nil || !reflect.DeepEqual(got, want) || got.Size() != len(twoSensors) {
			t.Errorf("with payload %q: got %+v of size %d, %v", payload, got, got.Size(), err)
		}
	}
}

func TestEveryShorterHeaderIsTruncated(t *testing.T) {
	for size := 0; size < len(twoSensors); size++ {
		if _, err := Decode([]byte(twoSensors[:size])); err != ErrTruncated {
			t.Errorf("%d bytes: got %v", size, err)
		}
	}
}

func TestOtherFormatsAreRefused(t *testing.T) {
	for data, want := range map[string]error{
		"no":                            ErrNotBatch,
		"HUBX" + twoSensors[4:]:         ErrNotBatch,
		"HUBB\x00\x00" + twoSensors[6:]: VersionError(0),
		"HUBB\x01\x01" + twoSensors[6:]: VersionError(257),
	} {
		if _, err := Decode([]byte(data)); err != want {
			t.Errorf("%q: got %v, want %v", data, err, want)
		}
	}
}
