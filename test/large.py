#!/usr/bin/env python3
"""Runs the built program, $PROGRAM, on the format's extremes and on a large folder."""
import os
import struct
import subprocess
import sys
from datetime import datetime
from pathlib import Path

sys.dont_write_bytecode = True
sys.path.insert(0, str(Path(__file__).resolve().parent.parent / "demo"))
from batches import MIDNIGHT, encode, halves

MOST = 0xFFFF  # The most sensors in a header, and the most samples for each.


def merge(name, batches, *options):
    """Returns the output as (sensor, time, value) rows, and the lines of standard error."""
    folder = Path(name)
    folder.mkdir()
    for number, batch in enumerate(batches):
        (folder / f"{number:06}").write_bytes(batch)
    done = subprocess.run([os.environ["PROGRAM"], *options, folder], capture_output=True, text=True)
    assert done.returncode == (1 if "rejected " in done.stderr else 0), (done.returncode, done.stderr)
    rows = []
    for line in done.stdout.splitlines()[1:]:
        sensor, time, value = line.split(",")
        rows.append((int(sensor), int(datetime.fromisoformat(time).timestamp()), float(value)))
    return rows, done.stderr.splitlines()


def every_half_float_reads_back_at_the_latest_times():
    payload = struct.pack(">65536H", *range(65536))
    latest = 0xFFFFFFFF
    entries = [(1, 0, MOST, MOST), (2, 2 * MOST, 1, 0)]
    rows, rejected = merge("floats", [encode(1, latest, entries, payload)])
    assert rejected == []
    assert [row[:2] for row in rows] == [(1, latest + i * MOST) for i in range(MOST)] + [(2, latest)]
    for (_, _, printed), sent in zip(rows, struct.unpack(">65536e", payload)):
        # repr tells 0 from -0, and makes a NaN equal to a NaN.
        assert repr(struct.unpack(">e", halves(printed))[0]) == repr(sent), (printed, sent)


def the_longest_header_is_checked():
    entries = [(sensor, 2 * (MOST - 1 - sensor), 1, 1) for sensor in range(MOST)]
    overlapping = entries[:-1] + [(MOST - 1, 2 * MOST - 1, 1, 1)]
    payload = halves(1) * (MOST + 1)
    with_gap = [(0, 2 * (MOST + 5), 1, 1)] + entries[1:]
    batches = [
        encode(1, 5, overlapping, payload),
        encode(1, 5, with_gap, payload + bytes(10)),
        encode(1, 5, entries, payload),
    ]
    rows, rejected = merge("wide", batches)
    assert rejected == [
        "rejected 000000: the ranges of sensors 0 and 65534 overlap",
        "rejected 000001: its payload has 12 unused bytes before sensor 0's range",
    ]
    assert rows == [(sensor, 5, 1) for sensor in range(MOST)]


def every_sensor_of_the_longest_header_is_shared():
    entries = [(MOST - 1 - at, 2 * at, 1, 1) for at in range(MOST)]
    rows, listed = merge("shared", [encode(hub, hub, entries, halves(hub) * MOST) for hub in (3, 2, 1)])
    assert listed == [f"shared sensor {s}: hub 3 in 000000, hub 2 in 000001" for s in range(MOST)]
    assert rows == [(sensor, hub, hub) for sensor in range(MOST) for hub in (1, 2, 3)]


def a_second_hub_interleaves_with_all_of_the_first():
    hours, sensors = 1000, range(8)
    entries = [(sensor, 120 * sensor, 60, 60) for sensor in sensors]
    batches = [
        encode(hub, MIDNIGHT + 3600 * hour + 30 * hub, entries, halves(hub) * 60 * len(sensors))
        for hub in (1, 0)
        for hour in range(hours)
    ]
    rows, listed = merge("long", batches)
    assert listed == [f"shared sensor {s}: hub 1 in 000000, hub 0 in 001000" for s in sensors]
    assert rows == [(s, MIDNIGHT + 30 * i, i % 2) for s in sensors for i in range(120 * hours)]


def the_longest_runs_are_rounded_at_the_earliest_and_latest_times():
    latest = 0xFFFFFFFF
    batches = [
        encode(1, 0, [(1, 0, MOST, 1)], halves(1) * MOST),
        encode(1, latest, [(2, 0, MOST, MOST)], halves(2) * MOST),
    ]
    rows, rejected = merge("minutes", batches, "--minutes")
    assert rejected == []
    assert rows[:MOST] == [(1, second, 1) for second in range(MOST)]
    assert rows[MOST:] == [(2, (latest + i * MOST) // 60 * 60, 2) for i in range(MOST)]


def the_longest_runs_are_resent_repeated_and_found_to_differ():
    payload = struct.pack(">65536H", *range(65536))
    latest = 0xFFFFFFFF
    Path("resent").mkdir()
    batches = [
        encode(1, latest, [(1, 0, MOST - 1, MOST)], payload[:-4]),
        encode(2, latest, [(1, 0, MOST, MOST)], payload[:-2]),
        encode(1, latest, [(1, 0, MOST, MOST)], payload[:-2]),
        encode(1, latest, [(1, 0, MOST, MOST)], payload[:-4] + halves(1)),
    ]
    for number, batch in enumerate(batches):
        Path(f"resent/{number}").write_bytes(batch)
    done = subprocess.run([os.environ["PROGRAM"], "--resends", "resent"], capture_output=True, text=True)
    assert (done.returncode, done.stdout.count("\n")) == (1, 1 + MOST), done.stderr
    last_time = done.stdout.splitlines()[-1].split(",")[1]
    assert done.stderr.splitlines() == [
        "repeated 2: 65535 resent",
        f"rejected 3: sensor 1 has 1 at {last_time}, but its series has NaN; see 1",
        "shared sensor 1: hub 1 in 0, hub 2 in 1",
        "total: 2 accepted, 1 repeated, 1 rejected; 65535 new, 131069 resent",
    ]


def a_month_of_overlapping_batches_is_merged():
    hours, sensors = 720, range(500)
    entries = [(sensor, 122 * sensor, 61, 60) for sensor in sensors]
    Path("month").mkdir()
    for hour in range(hours):
        run = halves(*[(60 * hour + minute) % 1000 for minute in range(61)])
        Path(f"month/{hour:03}").write_bytes(encode(1, MIDNIGHT + 3600 * hour, entries, run * len(sensors)))
    command = [os.environ["PROGRAM"], "--resends", "month"]
    with subprocess.Popen(command, stdout=subprocess.PIPE, stderr=subprocess.PIPE) as running:
        lines = sum(block.count(b"\n") for block in iter(lambda: running.stdout.read(1 << 20), b""))
        listed = running.stderr.read()
    assert (running.returncode, lines) == (0, 1 + 21_600_500), listed
    assert listed == b"total: 720 accepted, 0 repeated, 0 rejected; 21600500 new, 359500 resent\n"


def a_month_is_printed_on_whole_minutes():
    hours, sensors = 720, range(500)
    entries = [(sensor, 120 * sensor, 60, 60) for sensor in sensors]
    payload = halves(1) * 60 * len(sensors)
    Path("late").mkdir()
    for hour in range(hours):
        Path(f"late/{hour:03}").write_bytes(encode(1, MIDNIGHT + 3600 * hour + 17, entries, payload))
    with subprocess.Popen([os.environ["PROGRAM"], "--minutes", "late"], stdout=subprocess.PIPE) as running:
        assert running.stdout.readline() == b"sensor,time,value\n"
        rows = whole = 0
        while block := running.stdout.read(1 << 20) + running.stdout.readline():
            rows += block.count(b"\n")
            whole += block.count(b":00Z,")
    assert (running.returncode, rows, whole) == (0, 21_600_000, 21_600_000)


def the_farthest_range_is_rejected_for_its_gap():
    Path("far").mkdir()
    with open("far/0", "wb") as sparse:
        sparse.write(encode(1, MIDNIGHT, [(7, 0xFFFFFFFF, 1, 0)], b""))
        sparse.seek(0xFFFFFFFF, os.SEEK_CUR)
        sparse.write(halves(21.5))
    done = subprocess.run([os.environ["PROGRAM"], "far"], capture_output=True, text=True, timeout=20)
    assert (done.returncode, done.stdout) == (1, "sensor,time,value\n"), done
    assert done.stderr == "rejected 0: its payload has 4294967295 unused bytes before sensor 7's range\n"


def a_batch_with_a_terabyte_after_it_is_rejected_at_once():
    Path("tail").mkdir()
    with open("tail/0", "wb") as sparse:
        sparse.write(encode(1, MIDNIGHT, [(7, 0, 1, 0)], halves(21.5)))
        sparse.truncate(sparse.tell() + 10**12)
    done = subprocess.run([os.environ["PROGRAM"], "tail"], capture_output=True, text=True, timeout=20)
    assert (done.returncode, done.stdout) == (1, "sensor,time,value\n"), done
    assert done.stderr == "rejected 0: its payload has 1000000000000 bytes after its last range\n"


def a_full_disk_is_reported_however_much_output_is_lost():
    # The rows come to 100 MB, which is more than the runtime lets a program lose unawares.
    entries = [(sensor, 2 * MOST * sensor, MOST, 1) for sensor in range(60)]
    Path("lost").mkdir()
    Path("lost/0").write_bytes(encode(1, MIDNIGHT, entries, halves(1) * MOST * len(entries)))
    with open("/dev/full", "wb") as full:
        done = subprocess.run([os.environ["PROGRAM"], "lost"], stdout=full, stderr=subprocess.PIPE)
    assert done.returncode == 3, done
    assert done.stderr == b'hubmerge: the output is incomplete: "standard output": the disk is full\n'


every_half_float_reads_back_at_the_latest_times()
the_longest_header_is_checked()
every_sensor_of_the_longest_header_is_shared()
a_second_hub_interleaves_with_all_of_the_first()
the_longest_runs_are_rounded_at_the_earliest_and_latest_times()
the_longest_runs_are_resent_repeated_and_found_to_differ()
a_month_of_overlapping_batches_is_merged()
a_month_is_printed_on_whole_minutes()
the_farthest_range_is_rejected_for_its_gap()
a_batch_with_a_terabyte_after_it_is_rejected_at_once()
if os.path.exists("/dev/full"):
    a_full_disk_is_reported_however_much_output_is_lost()
