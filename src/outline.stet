// The text form of a tree. Each chunk has a line, and a group's chunks are indented below it.
//
//   SCEN required:
//     MESH = "cube"             # text, with \n \r \t \\ \" \' and \xff
//   THMB depends MESH = 00 ff   # hex
import codec
import scan { Scanner }
import ./chunks { Body, Chunk, Tag, is_nested, join_tags, tag_characters }

pub table Mistake       | message: Str {
  bad_indent            | "a line has to line up with an earlier one, or be indented right below a group"
  tab_indent            | "indent with spaces, and not with tabs or form feeds"
  stray_return          | "a carriage return is inside the line, and lines have to end with LF or CR LF"
  bad_tag               | "expected a tag of four letters, digits or underscores"
  too_many_dependencies | "a chunk has more dependencies than a file can hold"
  no_body               | "expected TAG [required] [depends TAG,...] and then : or ="
  bad_hex               | "expected text in quotes, or pairs of hex digits"
  bad_escape            | `a backslash has to begin \n, \r, \t, \\, \", \' or \x and two hex digits`
  unclosed_quote        | "the closing quote is missing"
  extra_text            | "expected the end of the line"
}

pub data BadLine { line: Int, mistake: Mistake }

const quote_or_backslash = ascii_set("\"\\")

table escaped_byte(letter: Char) -> u8? {
  'n'  => '\n'
  'r'  => '\r'
  't'  => '\t'
  '\\' => '\\'
  '"'  => '"'
  '\'' => '\''
  else => none
}

// Reads what follows a backslash.
fn parse_escape(edit input: Scanner) -> u8? {
  letter = try input.next()
  if letter != 'x' { return escaped_byte(letter) }

  high = try (try input.next()).to_digit(16)
  low = try (try input.next()).to_digit(16)
  u8(high * 16 + low)
}

// Reads what follows an opening quote.
fn parse_quoted(edit input: Scanner) -> List<u8> {
  var bytes = List<u8>()
  loop {
    bytes.extend(input.eat_until_one_of(quote_or_backslash))
    if input.eat("\"") { return bytes }
    if not input.eat("\\") { fail Mistake.unclosed_quote }
    bytes.push(parse_escape(edit input) else fail Mistake.bad_escape)
  }
}

fn parse_hex(edit input: Scanner) -> List<u8> {
  var bytes = List<u8>()
  for word in input.eat_until('#').words() {
    bytes.append(codec.from_hex(word) else fail Mistake.bad_hex)
  }

  bytes
}

fn parse_body(edit input: Scanner) -> Body {
  if input.eat_token(":") { return :group }
  if not input.eat_token("=") { fail Mistake.no_body }
  :bytes(if input.eat_token("\"") { parse_quoted(edit input) } else { parse_hex(edit input) })
}

fn parse_tag(edit input: Scanner) -> Tag {
  Tag.from_bytes(input.eat_word(tag_characters)) else fail Mistake.bad_tag
}

fn parse_dependencies(edit input: Scanner) -> List<Tag> {
  if not input.eat_keyword("depends", tag_characters) { return [] }

  var tags: List<Tag> = [parse_tag(edit input)]
  while input.eat_token(",") { tags.push(parse_tag(edit input)) }
  if u32.of(tags.size) is none { fail Mistake.too_many_dependencies }
  tags
}

fn parse_chunk(line: Str, depth: Size) -> Chunk {
  claim if succeeds { result.depth == depth }

  var input = scan.new(line, scan.Comments { line: "#" })
  tag = parse_tag(edit input)
  is_required = input.eat_keyword("required", tag_characters)
  depends_on = parse_dependencies(edit input)
  body = parse_body(edit input)
  if input.skip_to_token() is not none { fail Mistake.extra_text }
  Chunk { tag, depth, is_required, depends_on, body }
}

// Returns a line's depth. `indents` has the indent of each depth down to the latest line's.
fn depth_of(line: Str, edit indents: List<Int>, follows_group: Bool) -> Size {
  indent = line.skip(0, " ")
  if line.get(indent) is some(byte) and byte.is_space() { fail Mistake.tab_indent }
  if indents.is_empty() or (follows_group and indent > indents[indents.size - 1]) {
    indents.push(indent)
  }

  depth = indents.find(indent) else fail Mistake.bad_indent
  indents.truncate(depth + 1)
  depth
}

// A carriage return may have been meant to end the line, and then a comment would hide what's after
// it.
pub fn check_ending(text: Str, line: Int) {
  if text.trim_end().has('\r') { fail BadLine { line, mistake: :stray_return } }
}

pub fn is_ignored(line: Str) -> Bool { line.is_blank() or line.trim_start().starts_with("#") }

pub fn parse(text: Str) -> List<Chunk> {
  claim if succeeds { is_nested(result) }

  parse_lines(text.lines(), 1)
}

// `first` is the number of the first of these lines.
pub fn parse_lines(lines: [Str], first: Int) -> List<Chunk> {
  claim if succeeds { is_nested(result) }

  var tree = List<Chunk>(), indents = List<Int>()
  for index, line in lines {
    invariant indents.size == if tree.last() is some(last) { last.depth + 1 } else { 0 }

    check_ending(line, first + index)
    if is_ignored(line) { continue }

    follows_group = tree.last() is some(previous) and previous.body is :group
    chunk = parse_chunk(line, depth_of(line, edit indents, follows_group)) catch mistake {
      fail BadLine { line: first + index, mistake }
    }

    tree.push(chunk)
  }

  tree
}

fn bytes_text(bytes: [u8]) -> Text {
  is_text = bytes.all(byte => byte is ' '..='~' | '\n' | '\r' | '\t')
  if is_text { "\"{codec.escape_bytes(bytes)}\"" } else { codec.hex(bytes) }
}

pub fn line_for(chunk: Chunk) -> Text {
  var line = "{"  ".repeat(chunk.depth)}{chunk.tag}"
  if chunk.is_required { line.add(" required") }
  if not chunk.depends_on.is_empty() { line.add(" depends {join_tags(chunk.depends_on)}") }
  match chunk.body {
    :group => line.add(":\n")
    :bytes(bytes) => line.add(" = {bytes_text(bytes)}\n")
  }

  line
}
