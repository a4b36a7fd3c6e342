// Makes several edits as one. Staleness is only judged after the last of them.
part of editor

// `line` is where the step is in its script, if it has one.
pub data Step { request: Edit, line: Int? = none }

pub spec fn add_only_trees(steps: [Step]) -> Bool {
  every step in steps { is_nested(step.request.new_chunks()) }
}

pub type Objection = refusal(Refusal) | bad_path(BadPath)

// `line` is that of the step that's to blame, if one is.
pub data Rejection { objection: Objection, line: Int? }

fn refused(refusal: Refusal, line: Int? = none) -> Rejection {
  Rejection { objection: :refusal(refusal), line }
}

fn bad_path(bad: BadPath, line: Int?) -> Rejection { Rejection { objection: :bad_path(bad), line } }

// Returns the path and the line of the first step that moves a chunk which is lost.
fn first_move(steps: [Step], bench: Workbench, is_lost: fn(Size) -> Bool) -> (ChunkPath, Int?)? {
  for step in steps {
    :move(path, _) = step.request else continue
    origin = bench.origin_of(path) catch _ { panic("the step has been made") }
    if is_lost(origin) { return (path, step.line) }
  }

  none
}

// Returns a line for each unfamiliar chunk that a step took away with its group.
fn lost_contents(bench: Workbench, known: Set<Tag>) -> List<Notice> {
  var notices = List<Notice>()
  for origin, chunk in bench.original {
    if known.has(chunk.tag) { continue }
    match bench.exits[origin] {
      some(:with_removed_group) => notices.push(Notice { origin, fate: :in_removed_group })
      some(:with_replaced_group) => notices.push(Notice { origin, fate: :in_replaced_group })
      some(:by_own_path) | none => {}
    }
  }

  notices
}

fn make_steps(tree: [Chunk], known: Set<Tag>, steps: [Step]) -> Workbench {
  var bench = Workbench(tree)
  for step in steps {
    check_additions(step.request, known) catch refusal { fail refused(refusal, step.line) }
    bench.make(step.request) catch bad { fail bad_path(bad, step.line) }
  }

  bench
}

fn apply_together(tree: [Chunk], known: Set<Tag>, steps: [Step]) -> Outcome {
  check_unlocked(tree, known) catch refusal { fail refused(refusal) }

  bench = make_steps(tree, known, steps)
  if first_move(steps, bench, origin => bench.exits[origin] is not none) is some((path, line)) {
    fail refused(:moved_then_taken(path), line)
  }

  settled = settle(tree, bench.draft(), known) catch refusal { fail refused(refusal) }
  dropped = Set.of(settled.notices.filter(listed => listed.is_drop()).map(listed => listed.origin))
  if first_move(steps, bench, origin => dropped.has(origin)) is some((path, line)) {
    fail refused(:moved_then_stale(path), line)
  }

  notices = in_file_order(settled.notices + lost_contents(bench, known))
  Outcome { tree: take settled.tree, notices }
}

// One step is made just as its command makes it. That's faster, and where a chunk is stale for
// several reasons, it picks the same one.
pub fn apply_steps(tree: [Chunk], known: Set<Tag>, steps: [Step]) -> Outcome {
  [only] = steps else return apply_together(tree, known, steps)
  apply(tree, known, only.request) catch e {
    fail match e {
      Refusal(refusal) if refusal is :locked(_) | :would_lose(_) => refused(refusal)
      Refusal(refusal) => refused(refusal, only.line)
      BadPath(bad) => bad_path(bad, only.line)
    }
  }
}
