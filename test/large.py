#!/usr/bin/env python3
"""Runs the built program on large files, where recursion or quadratic work would show."""
import os
import struct
import subprocess
from pathlib import Path

from chunk_files import GROUP, file_header, group, header, write_file

COUNT = 500_000
DIGITS = b"abcdefghijklmnopqrstuvwxyz012345"
TIME_LIMIT = 30  # seconds for one command, which should take about one


def run(arguments, stdin=b""):
    command = [os.environ["PROGRAM"], *arguments.split()]
    return subprocess.run(command, input=stdin, stdout=subprocess.PIPE, check=True, timeout=TIME_LIMIT).stdout


def check(arguments, chunks, dropped=b"", stdin=b""):
    assert run(f"{arguments} -o new", stdin) == dropped, arguments
    assert Path("new").read_bytes() == file_header(len(chunks)) + chunks, arguments
    Path("new").unlink()


def check_refused(arguments, message):
    command = [os.environ["PROGRAM"], *arguments.split(), "-o", "new"]
    result = subprocess.run(command, capture_output=True, timeout=TIME_LIMIT)
    assert (result.returncode, result.stdout, result.stderr) == (1, b"", b"chunks: %s\n" % message), arguments
    assert not Path("new").exists(), arguments


def check_edits(chunks, kept, dropped):
    """Edits a MESH that comes before `chunks`, of which only `kept` should be left."""
    mesh = header(b"MESH")
    write_file("old", mesh + chunks)
    check("save old", mesh + chunks)
    check("remove old MESH -k MESH", kept, dropped)
    check("move old MESH into / -k MESH", kept + mesh, dropped)
    check("insert old - into / -k MESH", mesh + kept + mesh, dropped, b"MESH =")
    check("replace old MESH - -k MESH", header(b"MESH", 1) + b"\1" + kept, dropped, b"MESH = 01")


def check_group_edits(inside):
    """Edits a BULK group that holds `inside`, which has a MESH somewhere in it."""
    bulk, lite = group(b"BULK", inside), header(b"LITE")
    thumbnail, glow = header(b"THMB", depends=[b"MESH"]), header(b"GLOW", depends=[b"LITE"])
    scene = group(b"SCEN", lite)
    dropped = b"dropped THMB (depends on MESH)\n"
    known = "-k BULK,PACK,MESH,BLOB"

    write_file("old", bulk + scene + thumbnail + glow)
    check(f"remove old BULK {known}", scene + glow, dropped)
    check(f"replace old BULK - {known}", group(b"BULK", b"") + scene + glow, dropped, b"BULK:")
    check("move old BULK after SCEN", scene + bulk + glow, dropped)
    check("move old BULK before SCEN/LITE", group(b"SCEN", bulk + lite) + glow, dropped)
    check("move old BULK before SCEN", bulk + scene + thumbnail + glow)
    check("extract old BULK", bulk)

    write_file("old", group(b"SCEN", lite + bulk) + thumbnail + glow)
    check(f"remove old SCEN/BULK {known}", scene + glow, dropped)
    check("move old SCEN/BULK before SCEN", bulk + scene + glow, dropped)
    check("move old SCEN/BULK into /", scene + glow + bulk, dropped)
    check("extract old SCEN/BULK", bulk)


def check_new_group(inside):
    """Adds a BULK group that holds `inside`, and replaces it with one that's the same or nearly."""
    bulk, thumbnail = group(b"BULK", inside), header(b"THMB", depends=[b"MESH"])
    write_file("old", bulk)
    outline = run("outline old")
    known, dropped = "-k SCEN,BULK,PACK,MESH,LITE", b"dropped THMB (depends on MESH)\n"

    write_file("old", group(b"SCEN", b"") + thumbnail)
    check(f"insert old - into SCEN {known}", group(b"SCEN", bulk), dropped, outline)

    write_file("old", bulk + thumbnail)
    check(f"replace old BULK - {known}", bulk + thumbnail, stdin=outline)
    for tag, kept, listed in [(b"LITE", thumbnail, b""), (b"MESH", b"", dropped)]:
        longer = group(b"BULK", inside + header(tag))
        check(f"replace old BULK - {known}", longer + kept, listed, outline + b"  " + tag + b" =")


def check_contents_listed(lines, after):
    """Removes and replaces the CACH group that's between a MESH and `after`."""
    check("remove old CACH", mesh + after, lines.replace(b"stale", b"removed"))
    replaced = lines.replace(b"stale", b"replaced")
    check("replace old CACH - -k LITE", mesh + header(b"LITE") + after, replaced, b"LITE =")


def nested(inner, tags=(b"PACK",) * COUNT):
    lengths = (17 * below + len(inner) for below in reversed(range(len(tags))))
    return b"".join(header(tag, length, GROUP) for tag, length in zip(tags, lengths)) + inner


# A stale chunk at the bottom of very deep groups.
bottom = b"dropped " + b"PACK/" * COUNT + b"THMB (depends on MESH)\n"
check_edits(nested(header(b"THMB", depends=[b"MESH"])), nested(b""), bottom)

# A familiar chunk at the bottom of very deep groups, of which the outermost is stale.
write_file("old", header(b"MESH") + group(b"CACH", nested(header(b"LITE")), [b"MESH"]))
refusal = b"CACH/" + b"PACK/" * COUNT + b"LITE would be lost with CACH, which is unfamiliar and depends on MESH"
check_refused("remove old MESH -k MESH,LITE", refusal)

# A long chain of dependencies that runs backward through the file, and one large chunk.
tags = [bytes(DIGITS[n >> shift & 31] for shift in (0, 5, 10, 15)) for n in range(COUNT)] + [b"MESH"]
chain = b"".join(header(tags[n], depends=[tags[n + 1]]) for n in range(COUNT))
blob = header(b"BLOB", 1 << 25) + bytes(range(256)) * (1 << 17)
links = b"".join(b"dropped %s (depends on %s)\n" % (tags[n], tags[n + 1]) for n in range(COUNT))
check_edits(chain + blob, blob, links)
assert run("tree old").count(b"\n") == COUNT + 2
check("build -", header(b"MESH") + chain + blob, stdin=run("outline old"))

# The same chain, extracted without the MESH that it ends at.
write_file("old", header(b"MESH") + group(b"BULK", chain + blob))
check("extract old BULK", group(b"BULK", blob), links.replace(b"dropped ", b"dropped BULK/"))

# Very deep, very wide and very large groups. An outline indents each level, so it can't be as deep.
mesh = header(b"MESH")
check_group_edits(nested(mesh))
check_group_edits(mesh * COUNT)
check_group_edits(blob + mesh)
check_new_group(nested(mesh, [b"PACK"] * 3_000))
check_new_group(mesh * COUNT)
check_new_group(nested(mesh * 50_000, [b"PACK"] * 300))

# Very many familiar chunks that go stale.
normals = header(b"NORM", depends=[b"MESH"]) * COUNT
write_file("old", mesh + normals)
stale = b"".join(b"stale NORM:%d (depends on MESH)\n" % (n + 1) for n in range(COUNT))
check("remove old MESH -k NORM", normals, stale)

# A very wide group that goes stale, is removed or is replaced.
write_file("old", mesh + group(b"CACH", header(b"PAGE") * COUNT, [b"MESH"]) + blob)
pages = b"".join(b"dropped CACH/PAGE:%d (in a stale group)\n" % (n + 1) for n in range(COUNT))
check("remove old MESH", blob, b"dropped CACH (depends on MESH)\n" + pages)
check_contents_listed(pages, blob)

# The same for a deep group. Each line has a whole path, so the list grows with the depth squared.
write_file("old", mesh + group(b"CACH", nested(b"", [b"PACK"] * 3_000), [b"MESH"]))
packs = b"".join(b"dropped CACH" + b"/PACK" * (n + 1) + b" (in a stale group)\n" for n in range(3_000))
check("remove old MESH", b"", b"dropped CACH (depends on MESH)\n" + packs)
check_contents_listed(packs, b"")

# Very deep groups, replaced by the outer ones side by side, which all have different tags.
outer = tags[:50_000]
known = " ".join("-k " + b",".join(outer[n : n + 10_000]).decode() for n in range(0, len(outer), 10_000))
write_file("old", nested(b"", outer + [b"PACK"] * (COUNT - len(outer))))
flat = b"".join(group(tag, b"") for tag in outer)
check(f"replace old aaaa - {known} -k PACK", flat, stdin=b"".join(tag + b":\n" for tag in outer))

# A path that's nearly as long as an argument may be, into very deep groups.
write_file("old", nested(mesh))
check("remove old -k PACK,MESH " + "/".join(["PACK"] * 20_000), nested(b"", [b"PACK"] * 19_999))

# Scripts of a thousand steps on 300,000 chunks.
SIZE, STEPS = 300_000, 1_000
thumbnail, dropped = header(b"THMB", depends=[b"MESH"]), b"dropped THMB (depends on MESH)\n"
lite, glow = header(b"LITE"), header(b"GLOW", depends=[b"LITE"])
apply = "apply old - -k SCEN,PACK,BULK,MESH,LITE"


def numbered_mesh(n):
    return header(b"MESH", 4) + struct.pack(">I", n)


# Every kind of step, all over a wide group. The moves go to its far end.
meshes = [numbered_mesh(n) for n in range(SIZE)]
write_file("old", group(b"SCEN", b"".join(meshes)) + thumbnail + glow)
script, moved = b"", b""
for step in range(STEPS):
    at = step * (SIZE // STEPS)
    line, added = [(b"remove %s", b""), (b"move %s into SCEN", b""), (b"replace %s\n MESH =", mesh),
                   (b"insert before %s\n MESH =", mesh + meshes[at])][step % 4]
    script += line % (b"SCEN/MESH:%d" % (at + 1)) + b"\n"
    moved += meshes[at] if step % 4 == 1 else b""
    meshes[at] = added
check(apply, group(b"SCEN", b"".join(meshes) + moved) + glow, dropped, script)
assert run(f"{apply} --dry-run", script) == dropped

# Moves past identical chunks, which change nothing.
write_file("old", mesh * SIZE + thumbnail + header(b"NOTE"))
script = b"".join(b"move MESH:%d before THMB\n" % (n + 1) for n in range(STEPS))
check(apply, mesh * SIZE + thumbnail, stdin=script + b"remove NOTE")

# A whole wide or deep group, moved back and forth. Then it stays, and is compared with itself.
for inside in [mesh * SIZE, nested(mesh, [b"PACK"] * SIZE), nested(mesh, tags[:SIZE])]:
    bulk, scene = group(b"BULK", inside), group(b"SCEN", lite)
    write_file("old", bulk + scene + thumbnail + glow)
    script = b"move BULK into SCEN\nmove BULK before SCEN\n" * (STEPS // 2)
    check(apply, bulk + scene + thumbnail + glow, stdin=script)
    check(apply, bulk + scene, dropped, script + b"remove GLOW")
    check(apply, bulk + thumbnail, stdin=b"remove GLOW\nremove SCEN")

# A change at the bottom of very deep groups, which all have different tags.
write_file("old", nested(mesh, tags[:SIZE]) + thumbnail + lite)
path = b"/".join(tags[:SIZE]) + b"/MESH"
check(apply, nested(b"", tags[:SIZE]), dropped, b"remove LITE\nremove " + path)
