#!/usr/bin/env python3
"""Checks that a script's moves take about as long among chunks that look alike as among others."""
import os
import random
import resource
import struct
import subprocess
from pathlib import Path

from chunk_files import GROUP, header, write_file

STEPS = 1_000
TIME_LIMIT = 120  # seconds for one command, which should take about two

# Each of these makes a tile's contents from its number and their size.
KINDS = {
    "different": lambda n, size: struct.pack(">I", n) + bytes(size - 4),
    "identical": lambda n, size: bytes(size),
    "different at the end": lambda n, size: bytes(size - 4) + struct.pack(">I", n),
}


def write_scene(tiles):
    """Writes a SCEN that holds these chunks, and then an empty PACK."""
    write_file("old", header(b"SCEN", sum(map(len, tiles)), GROUP), *tiles, header(b"PACK", 0, GROUP))


def seconds_for(script):
    """Returns a dry run's own processor time, on which other work has little effect."""
    command = [os.environ["PROGRAM"], *"apply old - -k SCEN,TILE,PACK --dry-run".split()]
    before = resource.getrusage(resource.RUSAGE_CHILDREN)
    result = subprocess.run(command, input=script.encode(), stdout=subprocess.PIPE, check=True, timeout=TIME_LIMIT)
    after = resource.getrusage(resource.RUSAGE_CHILDREN)
    assert result.stdout == b""
    return after.ru_utime + after.ru_stime - before.ru_utime - before.ru_stime


def check(name, prepare):
    """`prepare` writes a file with one kind of contents, and returns a script for it."""
    times = {kind: round(seconds_for(prepare(contents)), 2) for kind, contents in KINDS.items()}
    print(name, times)
    assert max(times.values()) <= 3 * times["different"] + 1, (name, times)
    Path("old").unlink()


def tiles_of(count, size, script):
    def prepare(contents):
        write_scene([header(b"TILE", size) + contents(n, size) for n in range(count)])
        return script

    return prepare


into_pack = "".join(f"move SCEN/TILE:{n + 1} into PACK\n" for n in range(STEPS))
check("300,000 of 1 KB", tiles_of(300_000, 1 << 10, into_pack))
check("2,000 of 256 KB", tiles_of(2_000, 1 << 18, into_pack))

# However a move goes, and whatever makes the chunks costly to compare, it mustn't compare them anew.
COUNT, SIZE = 4_000, 1 << 15
rng = random.Random(1)


def any_tile(count):
    return f"SCEN/TILE:{rng.randrange(count) + 1}"


def steps(step):
    return "".join(step() + "\n" for _ in range(STEPS))


def shuffle(count):
    return steps(lambda: f"move {any_tile(count)} {rng.choice(['before', 'after'])} {any_tile(count)}")


def with_dependencies(contents):
    """Each tile is empty, and its contents are spelled as its dependencies."""
    spellings = (contents(n, SIZE // 2).hex().encode() for n in range(COUNT))
    write_scene([header(b"TILE", depends=[each]) for each in spellings])
    return shuffle(COUNT)


def added_by_script(contents):
    """Two old tiles pass back and forth over the new ones."""
    write_scene([header(b"TILE", SIZE) + contents(n, SIZE) for n in range(2)])
    outline = "".join(f" TILE = {contents(n + 2, SIZE).hex()}\n" for n in range(COUNT))
    moves = "move SCEN/TILE:1 into SCEN\nmove SCEN/TILE:1 before SCEN/TILE:2\n" * (STEPS // 2)
    return f"insert into SCEN\n{outline}{moves}"


check("to the end", tiles_of(COUNT, SIZE, steps(lambda: f"move {any_tile(COUNT)} into SCEN")))
check("to the front", tiles_of(COUNT, SIZE, steps(lambda: f"move {any_tile(COUNT)} before SCEN/TILE:1")))
check("shuffled", tiles_of(COUNT, SIZE, shuffle(COUNT)))
check("a few of 32 MB", tiles_of(4, 1 << 25, shuffle(4)))
check("long lists of dependencies", with_dependencies)
check("new chunks", added_by_script)
