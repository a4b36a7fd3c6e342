// The text form of several edits. Each step starts an unindented line.
//
//   move PACK/LITE:2 into SCEN
//   insert after SCEN/MESH:3    # its outline is indented below
//     MESH = "ring"
import ./chunk_paths { ChunkPath }
import ./chunks { Chunk, is_nested }
import ./editor { Step }
import ./edits { Edit, Place, Relation }
import ./outline

pub table Mistake | message: Str {
  bad_step        | "expected remove PATH, move PATH PLACE TARGET, insert PLACE TARGET or replace PATH"
  bad_path        | "expected a path such as SCEN/MESH:2"
  bad_place       | "expected before, after or into"
  no_chunks       | "this step needs an outline with at least one chunk, indented below it"
  stray_indent    | "only the outline of an insert or a replace may be indented"
  orphan_chunk    | "this chunk is below a commented-out step, so comment it out too, or restore the step"
}

pub data BadStep { line: Int, mistake: Mistake }

fn starts_step(line: Str) -> Bool {
  line.get(0) is some(first) and not first.is_space() and first != '#'
}

const comment_signs = ascii_set_where(c => c == '#' or c.is_space())

// Only the steps that have an outline count, since the others leave nothing behind.
fn is_commented_out_step(line: Str) -> Bool {
  line.starts_with("#")
    and line[line.skip(0, comment_signs)..].words().first() is some("insert" | "replace")
}

// Returns the index of the first line from `start` on that starts a step, or the number of lines.
fn next_step(lines: [Str], start: Size) -> Size {
  start + (lines[start..].find_where(starts_step) else lines.size - start)
}

fn parse_path(word: Str) -> ChunkPath { ChunkPath.read(word) else fail Mistake.bad_path }

fn parse_place(relation: Str, target: Str) -> Place {
  Place {
    relation: Relation.from_name(relation) else fail Mistake.bad_place,
    target: parse_path(target),
  }
}

// Reads a step's own line. The chunks that it adds are left empty.
fn parse_request(line: Str) -> Edit {
  (code, _) = line.cut('#')
  match code.words().list() {
    ["remove", path] => :remove(parse_path(path))
    ["move", path, relation, target] => :move(parse_path(path), parse_place(relation, target))
    ["insert", relation, target] => :insert([], parse_place(relation, target))
    ["replace", path] => :replace(parse_path(path), [])
    else => fail Mistake.bad_step
  }
}

// `first` is the number of the first of these lines.
fn check_no_outline(lines: [Str], first: Int) {
  for index, line in lines {
    outline.check_ending(line, first + index)
    if outline.is_ignored(line) { continue }

    is_orphan = lines[..index].any(is_commented_out_step)
    fail BadStep {
      line: first + index,
      mistake: if is_orphan { :orphan_chunk } else { :stray_indent },
    }
  }
}

// Reads the outline below the step that's at `line`. A commented-out step ends it.
fn parse_outline(below: [Str], line: Int) -> List<Chunk> {
  claim if succeeds { is_nested(result) }

  end = below.find_where(is_commented_out_step) else below.size
  added = outline.parse_lines(below[..end], line + 1)
  check_no_outline(below[end..], line + 1 + end)
  if added.is_empty() { fail BadStep { line, mistake: :no_chunks } }
  added
}

fn parse_step(text: Str, below: [Str], line: Int) -> Edit {
  claim if succeeds { is_nested(result.new_chunks()) }

  outline.check_ending(text, line)
  request = parse_request(text) catch mistake { fail BadStep { line, mistake } }
  match request {
    :insert(_, place) => :insert(parse_outline(below, line), place)
    :replace(path, _) => :replace(path, parse_outline(below, line))
    :remove(_) | :move(_, _) => {
      check_no_outline(below, line + 1)
      request
    }
  }
}

pub fn parse(text: Str) -> List<Step> {
  claim if succeeds { editor.add_only_trees(result) }

  lines = text.lines()
  var steps = List<Step>(), start = next_step(lines, 0)
  check_no_outline(lines[..start], 1)
  while start < lines.size {
    (line, end) = (start + 1, next_step(lines, start + 1))
    steps.push(Step { request: parse_step(lines[start], lines[start + 1..end], line), line })
    start = end
  }

  steps
}
