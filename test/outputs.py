#!/usr/bin/env python3
"""Sends the sheet, the key and the relations to every mix of files, links and standard output.

Each has to arrive whole and alone. At the first that would share a file with an earlier one, the
program has to stop with 2, and leave the earlier ones as they were. Only /dev/null, by whatever
name, takes any number.
"""
import contextlib
import itertools
import os
import subprocess
import tempfile
from pathlib import Path

COMMAND = [os.environ["PROGRAM"], "--seed", "7", "--level", "easy"]
OPTIONS = ["--out", "--key", "--relations"]
STDOUT = "/dev/stdout"
NULL = "/dev/null"

# The file that each name leads to. Only "old" is there at the start.
FILES = {"old": "old", "soft-link": "old", "hard-link": "old", "new": "new", "./new": "new"}
FILES |= {NULL: NULL, "null-link": NULL}

# The runtime adds this note of its own in a build for tests.
NOTE = "A saved file had other names (hard links), which still have the old contents. (said once an hour)\n"


def run(folder, names, printed_to):
    """A name is None if its option is left out."""
    options = [word for option, name in zip(OPTIONS, names) if name for word in (option, name)]
    with open(folder / "old", "wb") as old:
        os.symlink("old", folder / "soft-link")
        os.link(folder / "old", folder / "hard-link")
        os.symlink(NULL, folder / "null-link")
        stdout = {"pipe": subprocess.PIPE, "old": old, NULL: subprocess.DEVNULL}[printed_to]
        return subprocess.run(COMMAND + options, cwd=folder, stdout=stdout, stderr=subprocess.PIPE)


def check(names, printed_to, texts):
    files = {**FILES, STDOUT: printed_to}
    expected, ending = {}, (0, "")
    for name, text in zip([names[0] or STDOUT, *names[1:]], texts):
        if name is None or files[name] == NULL:
            continue
        if any(files[name] == files[earlier] for earlier in expected):
            ending = (2, f"family-tree: {name} is named for two outputs\n")
            break
        expected[name] = text

    with tempfile.TemporaryDirectory(dir=".") as folder:
        ran = run(Path(folder), names, printed_to)
        said = ran.stderr.decode().removeprefix(NOTE)
        assert (ran.returncode, said) == ending, f"it exited with {ran.returncode}, and said {said!r}"
        if printed_to == "pipe":
            assert ran.stdout == expected.pop(STDOUT, b""), "what it printed is wrong"
        for name, text in expected.items():
            assert Path(folder, "old" if name == STDOUT else name).read_bytes() == text, f"{name} is wrong"


apart = ["sheet.svg", "key.svg", "pairs.txt"]
subprocess.run(COMMAND + [word for pair in zip(OPTIONS, apart) for word in pair], check=True)
texts = [Path(name).read_bytes() for name in apart]

for names in itertools.product([None, STDOUT, *FILES], repeat=3):
    for printed_to in ["pipe", "old", NULL]:
        try:
            check(names, printed_to, texts)
        except AssertionError:
            print(f"with {dict(zip(OPTIONS, names))}, printing to {printed_to}")
            raise

# A terminal is a device too, but it shows what it's sent.
screen, terminal = os.openpty()
with subprocess.Popen(COMMAND + ["--key", STDOUT], stdout=terminal, stderr=subprocess.PIPE) as running:
    os.close(terminal)
    with contextlib.suppress(OSError):
        while os.read(screen, 4096):
            pass
    said = running.stderr.read().decode()
assert (running.returncode, said) == (2, f"family-tree: {STDOUT} is named for two outputs\n"), said
