#!/usr/bin/env python3
"""Runs the built program on large files, where recursion or quadratic work would show.

To run only the checks whose names have some word: PROGRAM=tmp/main test/large.py -k WORD
"""
import os
import struct
import subprocess
import tempfile
import unittest
from pathlib import Path

from chunk_files import GROUP, file_header, group, header, write_file

PROGRAM = os.path.abspath(os.environ["PROGRAM"])
TIME_LIMIT = 30  # seconds for one command, which should take about one

COUNT = 500_000  # chunks in a file for a single edit
LISTED_DEPTH = 3_000  # An outline or a list spells out each level, so it grows with the depth squared.
SCRIPT_COUNT, SCRIPT_STEPS = 300_000, 1_000

MESH, LITE = header(b"MESH"), header(b"LITE")
THUMBNAIL, GLOW = header(b"THMB", depends=[b"MESH"]), header(b"GLOW", depends=[b"LITE"])
THUMBNAIL_DROPPED = b"dropped THMB (depends on MESH)\n"
BLOB = header(b"BLOB", 1 << 25) + bytes(range(256)) * (1 << 17)  # 32 MB


def distinct_tags(count):
    digits = b"abcdefghijklmnopqrstuvwxyz012345"
    return [bytes(digits[n >> shift & 31] for shift in (0, 5, 10, 15)) for n in range(count)]


def nested(inner, tags):
    """Puts `inner` inside a group for each tag, of which the first is the outermost."""
    lengths = (len(MESH) * below + len(inner) for below in reversed(range(len(tags))))
    return b"".join(header(tag, length, GROUP) for tag, length in zip(tags, lengths)) + inner


def packed(inner, depth=COUNT):
    return nested(inner, [b"PACK"] * depth)


def dependency_chain():
    """Returns chunks that each depend on the next, the last on MESH, and the lines for dropping them."""
    tags = distinct_tags(COUNT) + [b"MESH"]
    links = list(zip(tags, tags[1:]))
    chunks = b"".join(header(tag, depends=[cause]) for tag, cause in links)
    return chunks, b"".join(b"dropped %s (depends on %s)\n" % link for link in links)


class ProgramTest(unittest.TestCase):
    """Each test has a folder of its own, where commands read a file named old."""

    def setUp(self):
        folder = tempfile.TemporaryDirectory(dir=".")
        self.addCleanup(folder.cleanup)
        self.folder = Path(folder.name)

    def write_old(self, *pieces):
        write_file(self.folder / "old", *pieces)

    def run_program(self, arguments, stdin=b""):
        command = [PROGRAM, *arguments.split()]
        return subprocess.run(command, cwd=self.folder, input=stdin, capture_output=True, timeout=TIME_LIMIT)

    def output_of(self, arguments, stdin=b""):
        result = self.run_program(arguments, stdin)
        self.assertEqual(result.returncode, 0, f"{arguments:.80}: {result.stderr[:200]}")
        return result.stdout

    def check(self, arguments, chunks, listed=b"", stdin=b""):
        """Checks that a command saves `chunks` and prints `listed`. Those are too long to show."""
        new = self.folder / "new"
        self.assertTrue(self.output_of(f"{arguments} -o new", stdin) == listed, f"{arguments:.80}: wrong list")
        self.assertTrue(new.read_bytes() == file_header(len(chunks)) + chunks, f"{arguments:.80}: wrong file")
        new.unlink()


class Staleness(ProgramTest):
    def check_mesh_edits(self, chunks, kept, listed):
        """Edits a MESH that comes before `chunks`, of which only `kept` should be left."""
        self.write_old(MESH, chunks)
        self.check("save old", MESH + chunks)
        self.check("remove old MESH -k MESH", kept, listed)
        self.check("move old MESH into / -k MESH", kept + MESH, listed)
        self.check("insert old - into / -k MESH", MESH + kept + MESH, listed, b"MESH =")
        self.check("replace old MESH - -k MESH", header(b"MESH", 1) + b"\1" + kept, listed, b"MESH = 01")

    def test_stale_chunk_at_the_bottom_of_deep_groups(self):
        listed = b"dropped " + b"PACK/" * COUNT + b"THMB (depends on MESH)\n"
        self.check_mesh_edits(packed(THUMBNAIL), packed(b""), listed)

    def test_familiar_chunk_at_the_bottom_of_a_stale_group(self):
        self.write_old(MESH, group(b"CACH", packed(LITE), [b"MESH"]))
        result = self.run_program("remove old MESH -k MESH,LITE -o new")
        reason = b"would be lost with CACH, which is unfamiliar and depends on MESH"
        self.assertEqual((result.returncode, result.stdout), (1, b""))
        self.assertTrue(result.stderr == b"chunks: CACH/%sLITE %s\n" % (b"PACK/" * COUNT, reason), "wrong message")
        self.assertFalse((self.folder / "new").exists())

    def test_long_chain_that_runs_backward_through_the_file(self):
        chain, listed = dependency_chain()
        self.check_mesh_edits(chain + BLOB, BLOB, listed)

    def test_long_chain_extracted_without_the_mesh_that_it_ends_at(self):
        chain, listed = dependency_chain()
        self.write_old(MESH, group(b"BULK", chain + BLOB))
        self.check("extract old BULK", group(b"BULK", BLOB), listed.replace(b"dropped ", b"dropped BULK/"))

    def test_many_familiar_chunks_that_go_stale(self):
        normals = header(b"NORM", depends=[b"MESH"]) * COUNT
        self.write_old(MESH, normals)
        listed = b"".join(b"stale NORM:%d (depends on MESH)\n" % (n + 1) for n in range(COUNT))
        self.check("remove old MESH -k NORM", normals, listed)


class Printing(ProgramTest):
    def test_tree_and_outline_of_many_chunks_and_a_large_one(self):
        chain, _ = dependency_chain()
        self.write_old(MESH, chain, BLOB)
        self.assertEqual(self.output_of("tree old").count(b"\n"), COUNT + 2)
        self.check("build -", MESH + chain + BLOB, stdin=self.output_of("outline old"))


class OldGroups(ProgramTest):
    def check_group_edits(self, inside):
        """Edits a BULK group that holds `inside`, which has a MESH somewhere in it."""
        bulk, scene = group(b"BULK", inside), group(b"SCEN", LITE)
        known = "-k BULK,PACK,MESH,BLOB"

        self.write_old(bulk, scene, THUMBNAIL, GLOW)
        self.check(f"remove old BULK {known}", scene + GLOW, THUMBNAIL_DROPPED)
        self.check(f"replace old BULK - {known}", group(b"BULK", b"") + scene + GLOW, THUMBNAIL_DROPPED, b"BULK:")
        self.check("move old BULK after SCEN", scene + bulk + GLOW, THUMBNAIL_DROPPED)
        self.check("move old BULK before SCEN/LITE", group(b"SCEN", bulk + LITE) + GLOW, THUMBNAIL_DROPPED)
        self.check("move old BULK before SCEN", bulk + scene + THUMBNAIL + GLOW)
        self.check("extract old BULK", bulk)

        self.write_old(group(b"SCEN", LITE + bulk), THUMBNAIL, GLOW)
        self.check(f"remove old SCEN/BULK {known}", scene + GLOW, THUMBNAIL_DROPPED)
        self.check("move old SCEN/BULK before SCEN", bulk + scene + GLOW, THUMBNAIL_DROPPED)
        self.check("move old SCEN/BULK into /", scene + GLOW + bulk, THUMBNAIL_DROPPED)
        self.check("extract old SCEN/BULK", bulk)

    def test_deep_group(self):
        self.check_group_edits(packed(MESH))

    def test_wide_group(self):
        self.check_group_edits(MESH * COUNT)

    def test_group_with_a_large_chunk(self):
        self.check_group_edits(BLOB + MESH)

    def test_path_nearly_as_long_as_an_argument_may_be(self):
        self.write_old(packed(MESH))
        self.check("remove old -k PACK,MESH " + "/".join(["PACK"] * 20_000), packed(b"", 19_999))


class NewGroups(ProgramTest):
    def check_new_group(self, inside):
        """Adds a BULK group that holds `inside`, and replaces it with one that's the same or nearly."""
        bulk, known = group(b"BULK", inside), "-k SCEN,BULK,PACK,MESH,LITE"
        self.write_old(bulk)
        outline = self.output_of("outline old")

        self.write_old(group(b"SCEN", b""), THUMBNAIL)
        self.check(f"insert old - into SCEN {known}", group(b"SCEN", bulk), THUMBNAIL_DROPPED, outline)

        self.write_old(bulk, THUMBNAIL)
        self.check(f"replace old BULK - {known}", bulk + THUMBNAIL, stdin=outline)
        for tag, kept, listed in [(b"LITE", THUMBNAIL, b""), (b"MESH", b"", THUMBNAIL_DROPPED)]:
            longer = group(b"BULK", inside + header(tag))
            self.check(f"replace old BULK - {known}", longer + kept, listed, outline + b"  " + tag + b" =")

    def test_deep_group(self):
        self.check_new_group(packed(MESH, LISTED_DEPTH))

    def test_wide_group(self):
        self.check_new_group(MESH * COUNT)

    def test_deep_and_wide_group(self):
        self.check_new_group(packed(MESH * 50_000, 300))

    def test_deep_groups_replaced_by_the_outer_ones_side_by_side(self):
        outer = distinct_tags(50_000)
        known = " ".join("-k " + b",".join(outer[n : n + 10_000]).decode() for n in range(0, len(outer), 10_000))
        self.write_old(nested(b"", outer + [b"PACK"] * (COUNT - len(outer))))
        flat = b"".join(group(tag, b"") for tag in outer)
        self.check(f"replace old aaaa - {known} -k PACK", flat, stdin=b"".join(tag + b":\n" for tag in outer))


class ListedContents(ProgramTest):
    def check_contents_listed(self, inside, paths, after):
        """Loses a CACH group, whose contents have these paths, in each of the three ways."""

        def lines(reason):
            return b"".join(b"dropped %s (in a %s group)\n" % (path, reason) for path in paths)

        self.write_old(MESH, group(b"CACH", inside, [b"MESH"]), after)
        self.check("remove old MESH", after, b"dropped CACH (depends on MESH)\n" + lines(b"stale"))
        self.check("remove old CACH", MESH + after, lines(b"removed"))
        self.check("replace old CACH - -k LITE", MESH + LITE + after, lines(b"replaced"), b"LITE =")

    def test_wide_group(self):
        paths = [b"CACH/PAGE:%d" % (n + 1) for n in range(COUNT)]
        self.check_contents_listed(header(b"PAGE") * COUNT, paths, after=BLOB)

    def test_deep_group(self):
        paths = [b"CACH" + b"/PACK" * (n + 1) for n in range(LISTED_DEPTH)]
        self.check_contents_listed(packed(b"", LISTED_DEPTH), paths, after=b"")


class Scripts(ProgramTest):
    APPLY = "apply old - -k SCEN,PACK,BULK,MESH,LITE"

    def test_every_kind_of_step_all_over_a_wide_group(self):
        meshes = [header(b"MESH", 4) + struct.pack(">I", n) for n in range(SCRIPT_COUNT)]
        self.write_old(group(b"SCEN", b"".join(meshes)), THUMBNAIL, GLOW)
        script, moved = b"", b""
        for step in range(SCRIPT_STEPS):
            at = step * (SCRIPT_COUNT // SCRIPT_STEPS)
            line, in_its_place, at_the_end = [
                (b"remove %s", b"", b""),
                (b"move %s into SCEN", b"", meshes[at]),
                (b"replace %s\n MESH =", MESH, b""),
                (b"insert before %s\n MESH =", MESH + meshes[at], b""),
            ][step % 4]
            script += line % (b"SCEN/MESH:%d" % (at + 1)) + b"\n"
            meshes[at] = in_its_place
            moved += at_the_end

        self.check(self.APPLY, group(b"SCEN", b"".join(meshes) + moved) + GLOW, THUMBNAIL_DROPPED, script)
        self.assertEqual(self.output_of(f"{self.APPLY} --dry-run", script), THUMBNAIL_DROPPED)

    def test_moves_past_identical_chunks_change_nothing(self):
        self.write_old(MESH * SCRIPT_COUNT, THUMBNAIL, header(b"NOTE"))
        script = b"".join(b"move MESH:%d before THMB\n" % (n + 1) for n in range(SCRIPT_STEPS))
        self.check(self.APPLY, MESH * SCRIPT_COUNT + THUMBNAIL, stdin=script + b"remove NOTE")

    def check_moved_back_and_forth(self, inside):
        """Moves a whole group back and forth. In the last script it stays, and is compared with itself."""
        bulk, scene = group(b"BULK", inside), group(b"SCEN", LITE)
        self.write_old(bulk, scene, THUMBNAIL, GLOW)
        script = b"move BULK into SCEN\nmove BULK before SCEN\n" * (SCRIPT_STEPS // 2)
        self.check(self.APPLY, bulk + scene + THUMBNAIL + GLOW, stdin=script)
        self.check(self.APPLY, bulk + scene, THUMBNAIL_DROPPED, script + b"remove GLOW")
        self.check(self.APPLY, bulk + THUMBNAIL, stdin=b"remove GLOW\nremove SCEN")

    def test_wide_group_moved_back_and_forth(self):
        self.check_moved_back_and_forth(MESH * SCRIPT_COUNT)

    def test_deep_group_moved_back_and_forth(self):
        self.check_moved_back_and_forth(packed(MESH, SCRIPT_COUNT))

    def test_deep_group_of_different_tags_moved_back_and_forth(self):
        self.check_moved_back_and_forth(nested(MESH, distinct_tags(SCRIPT_COUNT)))

    def test_change_at_the_bottom_of_deep_groups_with_different_tags(self):
        tags = distinct_tags(SCRIPT_COUNT)
        self.write_old(nested(MESH, tags), THUMBNAIL, LITE)
        script = b"remove LITE\nremove " + b"/".join(tags) + b"/MESH"
        self.check(self.APPLY, nested(b"", tags), THUMBNAIL_DROPPED, script)


if __name__ == "__main__":
    unittest.main()
