import ./outline { BadLine }
import ./samples { path }

test "each kind of step is read, with its line" {
  ending = each("\n", "\r\n")
  lines = [
    "  # tidy up",
    "remove SCEN/MESH:1# the cube",
    "",
    "move  PACK\tinto /  # last",
    "insert after /SCEN",
    "    PACK:",
    "# still the outline",
    "",
    "      MESH = \"#\"",
    "replace NORM",
    " NORM =",
  ]
  expect parse(lines.join(ending)) == [
    Step { request: :remove(path("SCEN/MESH:1")), line: 2 },
    Step { request: :move(path("PACK"), Place { relation: :into, target: path("/") }), line: 4 },
    Step {
      request: :insert(outline.parse("PACK:\n MESH = \"#\""), Place {
        relation: :after,
        target: path("SCEN"),
      }),
      line: 5,
    },
    Step { request: :replace(path("NORM"), outline.parse("NORM =")), line: 10 },
  ]
}

test "each mistake in a step is reported, with its line" {
  (text, line, mistake) = each(
    ("delete AAAA", 1, Mistake.bad_step),
    ("remove AAAA BBBB", 1, Mistake.bad_step),
    ("\nmove AAAA into", 2, Mistake.bad_step),
    ("insert into AAAA\n BBBB =\nCCCC =", 3, Mistake.bad_step),
    ("remove AAAA:0", 1, Mistake.bad_path),
    ("move AAAA into BBB", 1, Mistake.bad_path),
    ("insert beside AAAA\n BBBB =", 1, Mistake.bad_place),
    ("replace AAAA\n # nothing\nremove BBBB", 1, Mistake.no_chunks),
    ("remove AAAA\ninsert into /", 2, Mistake.no_chunks),
    ("# first\n remove AAAA", 2, Mistake.stray_indent),
    ("remove AAAA\n\n BBBB =", 3, Mistake.stray_indent),
    ("move AAAA into /\n\tremove BBBB", 2, Mistake.stray_indent),
  )
  expect parse(text) fails BadStep { line, mistake }
}

test "an outline's mistakes have the script's line numbers" {
  (text, line, mistake) = each(
    ("remove AAAA\nreplace BBBB\n\n BBBB = 0", 4, outline.Mistake.bad_hex),
    ("replace AAAA\n  AAAA =\n BBBB =", 3, outline.Mistake.bad_indent),
    ("replace AAAA\n\tAAAA =", 2, outline.Mistake.tab_indent),
    ("replace AAAA\n AAAA =\n remove BBBB", 3, outline.Mistake.bad_tag),
  )
  expect parse(text) fails BadLine { line, mistake }
}

test "a stray carriage return doesn't hide a step" {
  (text, line) = each(
    ("# first\rremove AAAA\nremove BBBB", 1),
    ("remove AAAA # first\rremove BBBB", 1),
    ("remove AAAA\n# next\rremove BBBB", 2),
    ("remove AAAA\n\rremove BBBB", 2),
    ("replace AAAA\n AAAA = # new\rremove BBBB", 2),
  )
  expect parse(text) fails BadLine { line, mistake: :stray_return }
}

test "with any character added, a script is refused or loses no step" (place: u8, added: Char) {
  if added == '#' { return }  // This can make a step a comment.
  var text = "remove AAAA\nmove BBBB:2 into /\nreplace CCCC\n CCCC:\n  DDDD = 00\nremove EEEE\n"
  text.insert(Int(place) % text.size, "{added}")
  steps = parse(text) catch _ { return }
  expect steps.size == 4
}
