#!/usr/bin/env python3
"""Runs the built program on large files, where recursion or quadratic work would show."""
import os
import struct
import subprocess
from pathlib import Path

COUNT = 500_000
DIGITS = b"abcdefghijklmnopqrstuvwxyz012345"
GROUP = 2


def header(tag, length=0, flags=0, depends=()):
    return struct.pack(f">4sBI{4 * len(depends)}sQ", tag, flags, len(depends), b"".join(depends), length)


def file_of(chunks):
    return b"\x89CHNK1\r\n" + struct.pack(">Q", len(chunks)) + chunks


def run(arguments, stdin=b""):
    command = [os.environ["PROGRAM"], *arguments.split()]
    return subprocess.run(command, input=stdin, stdout=subprocess.PIPE, check=True).stdout


def check(arguments, chunks, dropped=0, stdin=b""):
    assert run(f"{arguments} -o new", stdin).count(b"\n") == dropped, arguments
    assert Path("new").read_bytes() == file_of(chunks), arguments
    Path("new").unlink()


def check_edits(chunks, kept, dropped):
    """Edits a MESH that comes before `chunks`, of which only `kept` should be left."""
    mesh = header(b"MESH")
    Path("old").write_bytes(file_of(mesh + chunks))
    check("save old", mesh + chunks)
    check("remove old MESH -k MESH", kept, dropped)
    check("move old MESH into / -k MESH", kept + mesh, dropped)
    check("insert old - into / -k MESH", mesh + kept + mesh, dropped, b"MESH =")
    check("replace old MESH - -k MESH", header(b"MESH", 1) + b"\1" + kept, dropped, b"MESH = 01")


def nested(inner):
    lengths = (17 * below + len(inner) for below in reversed(range(COUNT)))
    return b"".join(header(b"PACK", length, GROUP) for length in lengths) + inner


# A stale chunk at the bottom of very deep groups.
check_edits(nested(header(b"THMB", depends=[b"MESH"])), nested(b""), 1)

# A long chain of dependencies that runs backward through the file, and one large chunk.
tags = [bytes(DIGITS[n >> shift & 31] for shift in (0, 5, 10, 15)) for n in range(COUNT)] + [b"MESH"]
chain = b"".join(header(tags[n], depends=[tags[n + 1]]) for n in range(COUNT))
blob = header(b"BLOB", 1 << 25) + bytes(range(256)) * (1 << 17)
check_edits(chain + blob, blob, COUNT)
assert run("tree old").count(b"\n") == COUNT + 2
check("build -", header(b"MESH") + chain + blob, stdin=run("outline old"))
