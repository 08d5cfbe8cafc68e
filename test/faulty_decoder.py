#!/usr/bin/env python3
"""Shows that a fault in the Go code stops the command before it prints any samples.

No file can cause such a fault, and a panic fails a Stet test. So this builds a copy of the program
whose Go side goes wrong on request: a batch's hub id chooses the fault.
"""
import os
import shutil
import subprocess
import sys
from pathlib import Path

PROJECT = Path(__file__).resolve().parent.parent
sys.dont_write_bytecode = True
sys.path.insert(0, str(PROJECT / "demo"))
from batches import encode, halves

BROKEN_CLAIM = "stopped: Ensures at src/decoder.stet"

# Each has the Go code that goes wrong, and what the command has to say about it.
FAULTS = [
    # The payload starts inside the header, after its end, and past the end of the file.
    ("header.PayloadStart = 0", BROKEN_CLAIM),
    ("header.PayloadStart -= 1", BROKEN_CLAIM),
    ("header.PayloadStart += 1", BROKEN_CLAIM),
    ("header.Entries = header.Entries[:1]", BROKEN_CLAIM),
    ("header.Entries = append(header.Entries, Entry{}); header.PayloadStart += 12", BROKEN_CLAIM),
    ("header.PayloadStart = -1", "returned a value that doesn't fit"),
    ('err = errors.New("an undeclared error")', "decode failed: an undeclared error"),
    ('panic("a bug in Go")', "decode failed: the library panicked: a bug in Go"),
    ("os.Exit(0)", "decode failed: the library's process ended"),
]
SOUND_HUB = len(FAULTS)


def build_faulty_program():
    for folder in ["src", "hubheader"]:
        shutil.copytree(PROJECT / folder, Path("project", folder))
    for file in ["package.stet", "go.mod"]:
        shutil.copy(PROJECT / file, "project")

    glue = Path("project/src/decoder.go")
    sound = glue.read_text().replace("func Decode(", "func soundDecode(")
    cases = "".join(f"case {hub}: {code}\n" for hub, (code, _) in enumerate(FAULTS))
    glue.write_text(sound.replace("import (", 'import (\n"os"') + f"""
        func Decode(batch []byte) (Header, error) {{
            header, err := soundDecode(batch)
            switch header.Hub {{ {cases} }}
            return header, err
        }}""")
    build = ["stet", "build", "src/main.stet", "--dev", "-o", "faulty"]
    subprocess.run(build, cwd="project", check=True)
    return "project/faulty"


def run(program, hub):
    """Runs the program on a good batch, and then one from this hub."""
    Path("in").mkdir(exist_ok=True)
    Path("in/a").write_bytes(encode(SOUND_HUB, 0, [(7, 0, 1, 1)], halves(1)))
    Path("in/b").write_bytes(encode(hub, 0, [(8, 0, 1, 1), (9, 2, 1, 1)], halves(2, 3, 4)))
    return subprocess.run([program, "in"], capture_output=True, text=True, timeout=60)


faulty = build_faulty_program()
done = run(faulty, SOUND_HUB)
assert (done.returncode, len(done.stdout.splitlines()), done.stderr) == (0, 4, ""), done

for hub, (code, message) in enumerate(FAULTS):
    done = run(faulty, hub)
    assert (done.returncode, done.stdout) == (101, ""), (code, done)
    assert message in done.stderr and "rejected" not in done.stderr, (code, done)

# Without its folder main.foreign, the real program doesn't start.
done = run(shutil.copy(os.environ["PROGRAM"], "./alone"), SOUND_HUB)
assert (done.returncode, done.stdout) == (2, "") and "can't start" in done.stderr, done
