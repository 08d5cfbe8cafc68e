"""Writes a few example batches: python3 demo/batches.py FOLDER"""
import struct
import sys
from pathlib import Path

MIDNIGHT = 1_799_280_000  # 2027-01-07T00:00:00Z


def encode(hub, base, entries, payload):
    """Returns a batch. Each entry is (sensor, offset, count, interval)."""
    prefix = struct.pack(">4sHHII", b"HUBB", 1, len(entries), hub, base)
    return prefix + b"".join(struct.pack(">IIHH", *entry) for entry in entries) + payload


def halves(*values):
    return struct.pack(f">{len(values)}e", *values)


def write_examples(folder):
    batches = [
        encode(1, MIDNIGHT, [(7, 0, 2, 60), (8, 4, 1, 60)], halves(21.5, 21.75, 40)),
        encode(2, MIDNIGHT + 30, [(7, 0, 1, 60)], halves(21.625)),
        encode(1, MIDNIGHT + 120, [(7, 0, 2, 60), (8, 2, 1, 60)], halves(22, 41)),
        encode(1, MIDNIGHT - 600, [(8, 0, 1, 60)], halves(39)),
    ]
    folder.mkdir(parents=True, exist_ok=True)
    for number, batch in enumerate(batches, start=1):
        (folder / f"{number:04}.hub").write_bytes(batch)


if __name__ == "__main__":
    if len(sys.argv) != 2:
        sys.exit(__doc__)
    write_examples(Path(sys.argv[1]))
