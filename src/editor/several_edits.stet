// Makes several edits as one. Staleness is only judged after the last of them.
part of editor

// Returns the path and the line of the first step that moves a chunk which is lost.
fn first_move(steps: [Step], bench: Workbench, is_lost: fn(Size) -> Bool) -> (ChunkPath, Int?)? {
  claim (result is not none) == any step in steps {
    step.request is :move(path, _) and path.position(bench.original) is some(at) and is_lost(at)
  }

  for step in steps {
    :move(path, _) = step.request else continue
    origin = bench.origin_of(path) catch _ { panic("the step has been made") }
    if is_lost(origin) { return (path, step.line) }
  }

  none
}

spec data History { benches: List<Workbench> }

// Whether a history has a fresh bench for this tree, and then what each step made of the one
// before.
spec fn is_history(history: History, tree: [Chunk], known: Set<Tag>, steps: [Step]) -> Bool {
  benches = history.benches
  benches.size == steps.size + 1
    and benches[0].original == tree
    and benches[0].is_fresh()
    and every n, step in steps {
      can_make(benches[n], known, step)
        and workbench.is_step(benches[n], benches[n + 1], step.request)
    }
}

spec fn can_make(bench: Workbench, known: Set<Tag>, step: Step) -> Bool {
  bench.allows(step.request) and every chunk in step.request.new_chunks() { known.has(chunk.tag) }
}

fn Step.make(self, edit bench: Workbench, known: Set<Tag>) {
  proved require is_nested(@request.new_chunks())
  claim succeeds == can_make(old bench, known, self)
  claim if succeeds { workbench.is_step(old bench, bench, @request) }
  claim bench.original == old bench.original

  at_line(@line, () => {
    check_additions(@request, known)
    bench.make(@request)
  })
}

fn make_steps(tree: [Chunk], known: Set<Tag>, steps: [Step]) -> Workbench {
  proved require is_nested(tree) and add_only_trees(steps)
  claim if succeeds {
    result.original == tree and any history: History {
      is_history(history, tree, known, steps) and identical(history.benches[steps.size], result)
    }
  }

  claim if succeeds { result.added == new_chunks_of(steps) }
  claim if succeeds {
    every chunk in result.added { known.has(chunk.tag) }
  }

  // It only fails at a step that can't be made after those before it.
  claim succeeds or any history: History {
    done = history.benches.size - 1
    0 <= done < steps.size
      and is_history(history, tree, known, steps[..done])
      and not can_make(history.benches[done], known, steps[done])
  }

  var bench = Workbench(tree)
  spec var history = History { benches: [bench] }
  for done, step in steps {
    invariant bench.original == tree and is_history(history, tree, known, steps[..done])
    invariant identical(history.benches[done], bench)
    invariant bench.added == new_chunks_of(steps[..done])

    step.make(edit bench, known)
    spec history = History { benches: history.benches + [bench] }
  }

  bench
}

spec fn keeps_moved_chunks(
  steps: [Step],
  tree: [Chunk],
  draft: Draft,
  effects: Set<Effect>,
) -> Bool {
  every step in steps {
    if step.request is :move(path, _) and path.position(tree) is some(origin) {
      is_kept(draft, effects, origin)
    }
  }
}

// Drops what the steps have made stale. `draft` is the bench's.
fn settle_steps(bench: Workbench, draft: Draft, known: Set<Tag>, steps: [Step]) -> Outcome {
  spec tree = bench.original
  proved require bench.has_draft(draft) and bench.added == new_chunks_of(steps)
  proved require every chunk in bench.added { known.has(chunk.tag) }
  claim if succeeds { is_sound(result, tree, known) }

  // Each new chunk is itself still there, and not just one that looks like it.
  claim if succeeds {
    bench.keeps_new_chunks() and has_each(result.tree, bench.added)
  }

  // It's refused just if it would lose a familiar chunk, or one that's moved or added.
  spec effects = staleness.effects_of(draft.changed, draft.tree, known)
  claim succeeds
    == ((settle(tree, draft, known) succeeds)
      and keeps_moved_chunks(steps, tree, draft, effects)
      and bench.keeps_new_chunks())

  claim if succeeds { result == settle(tree, draft, known) }
  claim if succeeds { is_outcome(result, tree, known, draft, effects) }

  if first_move(steps, bench, origin => draft.exits[origin] is not none) is some((path, line)) {
    fail refused(:moved_then_taken(path), line)
  }

  if bench.first_lost_addition() is some(index) {
    fail refused(:added_then_taken, steps[index].line)
  }

  outcome = settle(bench.original, draft, known) catch refusal { fail refused(refusal) }
  prove every origin in 0..tree.size {
    is_kept(draft, effects, origin)
      == (draft.exits[origin] is none and not is_listed_as_dropped(outcome.notices, origin))
  }

  if first_move(steps, bench, origin => outcome.why_dropped(origin) is not none)
      is some((path, line)) {
    fail refused(:moved_then_stale(path), line)
  }

  proof workbench.new_chunks_are_drafted(bench, draft)
  proof new_chunks_survive(draft.tree, outcome.tree, known, bench.added)
  outcome
}

fn make_edits_together(tree: [Chunk], known: Set<Tag>, steps: [Step]) -> Outcome {
  proved require is_nested(tree) and add_only_trees(steps)
  claim if succeeds { is_sound(result, tree, known) and not is_locked(tree, known) }
  claim if succeeds { has_each(result.tree, new_chunks_of(steps)) }
  claim succeeds
    == (not is_locked(tree, known)
      and make_steps(tree, known, steps) returns bench
      and settle_steps(bench, bench.draft(), known, steps) succeeds)

  claim if succeeds {
    bench = make_steps(tree, known, steps)
    result == settle_steps(bench, bench.draft(), known, steps)
  }

  check_unlocked(tree, known) catch refusal { fail refused(refusal) }

  bench = make_steps(tree, known, steps)
  settle_steps(bench, bench.draft(), known, steps)
}
