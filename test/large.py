#!/usr/bin/env python3
"""Runs the built program, $PROGRAM, on the format's extremes and on large folders.

Every function whose name begins with test_ is run.
"""
import os
import struct
import subprocess
import sys
import tempfile
from contextlib import contextmanager
from datetime import datetime, timezone
from pathlib import Path

sys.dont_write_bytecode = True
sys.path.insert(0, str(Path(__file__).resolve().parent.parent / "demo"))
from batches import MIDNIGHT, encode, halves

MOST = 0xFFFF  # The most sensors in a header, and the most samples for each.
LATEST = 0xFFFFFFFF  # The latest base time.
EVERY_HALF = struct.pack(">65536H", *range(65536))
HEADING = "sensor,time,value\n"


@contextmanager
def command_for(batches, *options):
    """Gives the command that merges a new folder of these batches, named 000000, 000001 and so on.

    A batch is its bytes or, for a sparse file, (bytes, a number of zeros, more bytes).
    """
    with tempfile.TemporaryDirectory(dir=".") as folder:
        for number, batch in enumerate(batches):
            start, zeros, end = batch if isinstance(batch, tuple) else (batch, 0, b"")
            with open(Path(folder, f"{number:06}"), "wb") as file:
                file.write(start)
                file.truncate(len(start) + zeros)
                file.seek(0, os.SEEK_END)
                file.write(end)
        yield [os.environ["PROGRAM"], *options, folder]


def merge(batches, *options, timeout=None):
    """Returns the output as (sensor, time, value) rows, and the lines of standard error."""
    with command_for(batches, *options) as command:
        done = subprocess.run(command, capture_output=True, text=True, timeout=timeout)
    assert done.returncode == (1 if "rejected " in done.stderr else 0), (done.returncode, done.stderr)
    heading, *lines = done.stdout.splitlines(keepends=True)
    *reported, unfinished = done.stderr.split("\n")
    assert (heading, unfinished) == (HEADING, "") and done.stdout.endswith("\n"), done.stderr
    rows = []
    for line in lines:
        sensor, time, value = line.split(",")
        rows.append((int(sensor), int(datetime.fromisoformat(time).timestamp()), float(value)))
    return rows, reported


def merge_month(option, samples_per_batch, seconds_late):
    """Merges a month of hourly batches from 500 sensors, which each take a sample a minute.

    Returns the number of rows, how many of them are on a whole minute, and standard error.
    """
    sensors = range(500)
    entries = [(sensor, 2 * samples_per_batch * sensor, samples_per_batch, 60) for sensor in sensors]

    def batch_of(hour):
        values = halves(*[(60 * hour + minute) % 1000 for minute in range(samples_per_batch)])
        return encode(1, MIDNIGHT + 3600 * hour + seconds_late, entries, values * len(sensors))

    # The rows come to over 600 MB, so they're counted a block at a time.
    rows = whole = 0
    with command_for(map(batch_of, range(720)), option) as command:
        with subprocess.Popen(command, stdout=subprocess.PIPE, stderr=subprocess.PIPE) as running:
            heading = running.stdout.readline().decode()
            while block := running.stdout.read(1 << 20) + running.stdout.readline():
                rows += block.count(b"\n")
                whole += block.count(b":00Z,")
            stderr = running.stderr.read().decode()
    assert (running.returncode, heading) == (0, HEADING), stderr
    return rows, whole, stderr


def test_every_half_float_reads_back_at_the_latest_times():
    entries = [(1, 0, MOST, MOST), (2, 2 * MOST, 1, 0)]
    rows, reported = merge([encode(1, LATEST, entries, EVERY_HALF)])
    assert reported == []
    assert [row[:2] for row in rows] == [(1, LATEST + i * MOST) for i in range(MOST)] + [(2, LATEST)]
    for (_, _, printed), sent in zip(rows, struct.unpack(">65536e", EVERY_HALF)):
        # repr tells 0 from -0, and makes a NaN equal to a NaN.
        assert repr(struct.unpack(">e", halves(printed))[0]) == repr(sent), (printed, sent)


def test_the_longest_header_is_checked():
    entries = [(sensor, 2 * (MOST - 1 - sensor), 1, 1) for sensor in range(MOST)]
    overlapping = entries[:-1] + [(MOST - 1, 2 * MOST - 1, 1, 1)]
    payload = halves(1) * (MOST + 1)
    with_gap = [(0, 2 * (MOST + 5), 1, 1)] + entries[1:]
    batches = [
        encode(1, 5, overlapping, payload),
        encode(1, 5, with_gap, payload + bytes(10)),
        encode(1, 5, entries, payload),
    ]
    rows, reported = merge(batches)
    assert reported == [
        "rejected 000000: the ranges of sensors 0 and 65534 overlap",
        "rejected 000001: its payload has 12 unused bytes before sensor 0's range",
    ]
    assert rows == [(sensor, 5, 1) for sensor in range(MOST)]


def test_every_sensor_of_the_longest_header_is_shared():
    entries = [(MOST - 1 - at, 2 * at, 1, 1) for at in range(MOST)]
    rows, reported = merge([encode(hub, hub, entries, halves(hub) * MOST) for hub in (3, 2, 1)])
    assert reported == [f"shared sensor {s}: hub 3 in 000000, hub 2 in 000001" for s in range(MOST)]
    assert rows == [(sensor, hub, hub) for sensor in range(MOST) for hub in (1, 2, 3)]


def test_a_second_hub_interleaves_with_all_of_the_first():
    hours, sensors = 1000, range(8)
    entries = [(sensor, 120 * sensor, 60, 60) for sensor in sensors]
    batches = [
        encode(hub, MIDNIGHT + 3600 * hour + 30 * hub, entries, halves(hub) * 60 * len(sensors))
        for hub in (1, 0)
        for hour in range(hours)
    ]
    rows, reported = merge(batches)
    assert reported == [f"shared sensor {s}: hub 1 in 000000, hub 0 in 001000" for s in sensors]
    assert rows == [(s, MIDNIGHT + 30 * i, i % 2) for s in sensors for i in range(120 * hours)]


def test_the_longest_runs_are_rounded_at_the_earliest_and_latest_times():
    batches = [
        encode(1, 0, [(1, 0, MOST, 1)], halves(1) * MOST),
        encode(1, LATEST, [(2, 0, MOST, MOST)], halves(2) * MOST),
    ]
    rows, reported = merge(batches, "--minutes")
    assert reported == []
    assert rows[:MOST] == [(1, second, 1) for second in range(MOST)]
    assert rows[MOST:] == [(2, (LATEST + i * MOST) // 60 * 60, 2) for i in range(MOST)]


def test_the_longest_runs_are_resent_repeated_and_found_to_differ():
    batches = [
        encode(1, LATEST, [(1, 0, MOST - 1, MOST)], EVERY_HALF[:-4]),
        encode(2, LATEST, [(1, 0, MOST, MOST)], EVERY_HALF[:-2]),
        encode(1, LATEST, [(1, 0, MOST, MOST)], EVERY_HALF[:-2]),
        encode(1, LATEST, [(1, 0, MOST, MOST)], EVERY_HALF[:-4] + halves(1)),
    ]
    rows, reported = merge(batches, "--resends")
    assert len(rows) == MOST
    last_time = f"{datetime.fromtimestamp(rows[-1][1], timezone.utc):%Y-%m-%dT%H:%M:%SZ}"
    assert reported == [
        "repeated 000002: 65535 resent",
        f"rejected 000003: sensor 1 has 1 at {last_time}, but its series has NaN; see 000001",
        "shared sensor 1: hub 1 in 000000, hub 2 in 000001",
        "total: 2 accepted, 1 repeated, 1 rejected; 65535 new, 131069 resent",
    ]


def test_a_month_of_overlapping_batches_is_merged():
    rows, _, stderr = merge_month("--resends", samples_per_batch=61, seconds_late=0)
    assert rows == 21_600_500
    assert stderr == "total: 720 accepted, 0 repeated, 0 rejected; 21600500 new, 359500 resent\n"


def test_a_month_is_printed_on_whole_minutes():
    assert merge_month("--minutes", samples_per_batch=60, seconds_late=17) == (21_600_000, 21_600_000, "")


def test_the_longest_gaps_are_rejected_at_once():
    farthest = 0xFFFFFFFF
    far_range = (encode(1, MIDNIGHT, [(7, farthest, 1, 0)], b""), farthest, halves(21.5))
    long_tail = (encode(1, MIDNIGHT, [(7, 0, 1, 0)], halves(21.5)), 10**12, b"")
    for batch, reason in [
        (far_range, "its payload has 4294967295 unused bytes before sensor 7's range"),
        (long_tail, "its payload has 1000000000000 bytes after its last range"),
    ]:
        assert merge([batch], timeout=20) == ([], [f"rejected 000000: {reason}"])


def test_a_full_disk_is_reported_however_much_output_is_lost():
    if not os.path.exists("/dev/full"):
        return

    # The rows come to 100 MB, which is more than the runtime lets a program lose unawares.
    entries = [(sensor, 2 * MOST * sensor, MOST, 1) for sensor in range(60)]
    batch = encode(1, MIDNIGHT, entries, halves(1) * MOST * len(entries))
    with command_for([batch]) as command, open("/dev/full", "wb") as full:
        done = subprocess.run(command, stdout=full, stderr=subprocess.PIPE, text=True)
    assert done.returncode == 3, done
    assert done.stderr == 'hubmerge: the output is incomplete: "standard output": the disk is full\n'


for name, test in list(globals().items()):
    if name.startswith("test_"):
        test()
