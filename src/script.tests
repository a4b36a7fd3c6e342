import ./outline { BadLine }
import ./samples { path }

test "each kind of step is read, with its line" {
  ending = each("\n", "\r\n")
  lines = [
    "  # tidy up",
    "remove SCEN/MESH:1# the cube",
    "",
    "move  PACK\tinto /  # last",
    "insert after /SCEN",
    "    PACK:",
    "# still the outline",
    "",
    "      MESH = \"#\"",
    "replace NORM",
    " NORM =",
  ]
  expect parse(lines.join(ending)) == [
    Step { request: :remove(path("SCEN/MESH:1")), line: 2 },
    Step { request: :move(path("PACK"), Place { relation: :into, target: path("/") }), line: 4 },
    Step {
      request: :insert(outline.parse("PACK:\n MESH = \"#\""), Place {
        relation: :after,
        target: path("SCEN"),
      }),
      line: 5,
    },
    Step { request: :replace(path("NORM"), outline.parse("NORM =")), line: 10 },
  ]
}

test "each mistake in a step is reported, with its line" {
  (text, line, mistake) = each(
    ("delete AAAA", 1, Mistake.bad_step),
    ("remove AAAA BBBB", 1, Mistake.bad_step),
    ("\nmove AAAA into", 2, Mistake.bad_step),
    ("insert into AAAA\n BBBB =\nCCCC =", 3, Mistake.bad_step),
    ("remove AAAA:0", 1, Mistake.bad_path),
    ("move AAAA into BBB", 1, Mistake.bad_path),
    ("insert beside AAAA\n BBBB =", 1, Mistake.bad_place),
    ("replace AAAA\n # nothing\nremove BBBB", 1, Mistake.no_chunks),
    ("remove AAAA\ninsert into /", 2, Mistake.no_chunks),
    ("# first\n remove AAAA", 2, Mistake.stray_indent),
    ("remove AAAA\n\n BBBB =", 3, Mistake.stray_indent),
    ("move AAAA into /\n\tremove BBBB", 2, Mistake.stray_indent),
    ("#insert into /\n BBBB =\nremove AAAA", 2, Mistake.orphan_chunk),
    ("remove AAAA\n#replace BBBB\n BBBB =", 3, Mistake.orphan_chunk),
    ("replace AAAA\n# replace the old one\n AAAA =", 3, Mistake.orphan_chunk),
    ("replace AAAA\n AAAA:\n#insert\n#remove BBBB\n  BBBB = 0", 5, Mistake.orphan_chunk),
    ("replace AAAA\n#replace BBBB\n# BBBB =", 1, Mistake.no_chunks),
  )
  expect parse(text) fails BadStep { line, mistake }
}

test "an outline's mistakes have the script's line numbers" {
  (text, line, mistake) = each(
    ("remove AAAA\nreplace BBBB\n\n BBBB = 0", 4, outline.Mistake.bad_hex),
    ("replace AAAA\n  AAAA =\n BBBB =", 3, outline.Mistake.bad_indent),
    ("replace AAAA\n\tAAAA =", 2, outline.Mistake.tab_indent),
    ("replace AAAA\n AAAA =\n remove BBBB", 3, outline.Mistake.bad_tag),
    ("replace AAAA\n AAAA = 0\n#replace BBBB\n BBBB =", 2, outline.Mistake.bad_hex),
  )
  expect parse(text) fails BadLine { line, mistake }
}

test "a stray carriage return doesn't hide a step" {
  (text, line) = each(
    ("# first\rremove AAAA\nremove BBBB", 1),
    ("remove AAAA # first\rremove BBBB", 1),
    ("remove AAAA\n# next\rremove BBBB", 2),
    ("remove AAAA\n\rremove BBBB", 2),
    ("replace AAAA\n AAAA = # new\rremove BBBB", 2),
  )
  expect parse(text) fails BadLine { line, mistake: :stray_return }
}

test "with any character added, a script is refused or loses no step" (place: u8, added: Char) {
  if added == '#' { return }  // This can make a step a comment.
  var text = "remove AAAA\nmove BBBB:2 into /\nreplace CCCC\n CCCC:\n  DDDD = 00\nremove EEEE\n"
  text.insert(Int(place) % text.size, "{added}")
  steps = parse(text) catch _ { return }
  expect steps.size == 4
}

table Verb | line: Str            | has_outline: Bool {
  remove   | "remove AAAA"        | false
  move     | "move AAAA into /"   | false
  insert   | "insert into AAAA"   | true
  replace  | "replace\tAAAA # it" | true
}

table Prefix | text: Str {
  sign       | "#"
  spaced     | "# "
  several    | "## #  "
  tabbed     | "#\t"
}

// These have nothing to do with any step, however much they look like one.
table Remark | text: Str {
  blank      | ""
  indented   | "  # insert more here"
  longer     | "# replaces the old one"
  capital    | "# Insert a ring"
  later      | "# then replace it"
  colon      | "#insert: a ring"
}

// A line that has a prefix is commented out with it.
data DrawnChunk { remark: Remark?, prefix: Prefix? }
data DrawnStep { verb: Verb, prefix: Prefix?, chunks: List<DrawnChunk> }

fn commented(line: Str, prefix: Prefix?) -> Text { "{prefix?.text else ""}{line}" }

test "whichever lines are commented out, a step gets just its own chunks" (drawn: List<DrawnStep>) {
  var lines = List<Text>(), expected = List<(Int?, List<Chunk>)>(), orphans = List<Int>()
  for DrawnStep { verb, prefix, chunks } in drawn {
    lines.push(commented(verb.line, prefix))
    line = lines.size
    var own = ""
    for n, chunk in chunks {
      if chunk.remark is some(remark) { lines.push(remark.text) }
      if not verb.has_outline { continue }

      text = "  MESH = \"{line} {n}\""
      lines.push(commented(text, chunk.prefix))
      if chunk.prefix is not none { continue }
      if prefix is none { own.add("{text}\n") } else { orphans.push(lines.size) }
    }

    if prefix is not none { continue }
    if verb.has_outline and own.is_empty() {
      own = "  LITE ="
      lines.push(own)
    }

    expected.push((line, outline.parse(own)))
  }

  script = lines.join(each("\n", "\r\n"))
  if orphans.first() is some(line) {
    expect parse(script) fails BadStep { line, .. }
  } else {
    expect parse(script).map(step => (step.line, copy step.request.new_chunks())) == expected
  }
}
