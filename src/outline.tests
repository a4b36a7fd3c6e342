import ./chunks { is_tree }
import ./samples { Seed, grow }

fn tidied(text: Str) -> Text { parse(text).map(line_for).join("") }

test "comments, blank lines, spacing and the width of an indent don't matter" {
  text =
    "# a scene\n SCEN required :\r\n\n      MESH depends AAAA , BBBB=00 FF # two\n NOTE=\"#\" # one"
  expect tidied(text) == "SCEN required:\n  MESH depends AAAA,BBBB = 00ff\nNOTE = \"#\"\n"
}

test "a group, a chunk's bytes and a whole outline may be empty" {
  expect tidied("AAAA:\nBBBB =") == "AAAA:\nBBBB = \"\"\n"
  expect parse("").is_empty()
}

test "text is stored as UTF-8, with its escapes" {
  expect parse(`TEXT = "é\n\r\t\\\"\'\xfF"`)[0].body
    == :bytes([0xc3, 0xa9, '\n', '\r', '\t', '\\', '"', '\'', 0xff])
}

test "each mistake is reported, with its line" {
  (text, line, mistake) = each(
    ("AAAA =\n  BBBB =", 2, Mistake.bad_indent),
    ("AAAA:\n    BBBB:\n\n  CCCC =", 4, Mistake.bad_indent),
    ("  AAAA:\nBBBB:", 2, Mistake.bad_indent),
    ("AAAA:\n\tBBBB:", 2, Mistake.tab_indent),
    ("AAAA:\rBBBB:", 1, Mistake.stray_return),
    ("AAA:", 1, Mistake.bad_tag),
    ("AAAA depends BBBB,:", 1, Mistake.bad_tag),
    ("AAAA", 1, Mistake.no_body),
    ("AAAA needed:", 1, Mistake.no_body),
    ("AAAA = 0 0", 1, Mistake.bad_hex),
    ("AAAA = hello", 1, Mistake.bad_hex),
    (`AAAA = "\q"`, 1, Mistake.bad_escape),
    (`AAAA = "\x4"`, 1, Mistake.bad_escape),
    (`AAAA = "a`, 1, Mistake.unclosed_quote),
    (`AAAA: "a"`, 1, Mistake.extra_text),
  )
  expect parse(text) fails BadLine { line, mistake }
}

test "a stray carriage return or form feed doesn't hide a chunk, or take it out of its group" {
  (text, line) = each(
    ("# a scene\rSCEN:\r  MESH = 00\r", 1),
    ("HEAD = 00 # version\rMESH = 01\r", 1),
    ("SCEN:\n\r  MESH = 00\n\r", 2),
    ("SCEN:\n\u{c}  MESH = 00\n", 2),
  )
  expect parse(text) fails BadLine { line, .. }
}

test "a tree's outline reads back" (seeds: List<Seed>) {
  tree = grow(seeds)
  expect parse(tree.map(line_for).join("")) == tree
}

test "with any character added, an outline is refused or gives a tree" (place: u8, added: Char) {
  var text = "AAAA required:\n BBBB depends AAAA,CCCC = \"a\\x00\"\n CCCC = 00\nDDDD:\n"
  text.insert(Int(place) % text.size, "{added}")
  tree = parse(text) catch _ { return }
  expect is_tree(tree)
}

test "however its lines end, an outline is refused or gives its tree" (seeds: List<Seed>) {
  tree = grow(seeds)
  for ending in ["\n", "\r\n", "\r", "\n\r", "\r\r\n"] {
    for comment in ["", " # a note"] {
      text = tree.map(chunk => "{line_for(chunk).trim_end()}{comment}{ending}").join("")
      parsed = parse(text) catch _ {
        expect ending != "\n" and ending != "\r\n"
        continue
      }

      expect parsed == tree
    }
  }
}

test "with any character in an indent, an outline is refused or keeps its nesting" {
  tree = parse("AAAA:\n BBBB:\n  CCCC =")
  for code in 0..=0xffff {
    added = Char.of(u32(code)) else continue
    if added is '\n' | '#' { continue }  // These end the line, or make it a comment.
    for indent in ["{added}  ", " {added} ", "  {added}"] {
      parsed = parse("AAAA:\n BBBB:\n{indent}CCCC =") catch _ { continue }
      expect parsed == tree
    }
  }
}
