// Why each step leaves a tree that has each remaining chunk once.
part of workbench

// Whether each chunk that hasn't left has one entry, and no other has any.
spec fn are_in_use(entries: [Entry], exits: [Exit?]) -> Bool {
  are_distinct(entries)
    and (every entry in entries { entry.id < exits.size and exits[entry.id] is none })
    and every id in 0..exits.size { exits[id] is not none or has_id(entries, id) }
}

proof fn splices_stay_in_use(
  was: [Entry],
  old_exits: [Exit?],
  now: [Entry],
  exits: [Exit?],
  start: Int,
  end: Int,
  added: [Chunk],
  depth: Int,
  exit: Exit?,
) {
  require are_in_use(was, old_exits),
    are_spliced(was, now, start, end, added, depth, old_exits.size)
  require records_exits(old_exits, exits, was[start..end], exit), exit is not none or start == end
  require exits.size == old_exits.size + added.size
  require every id in old_exits.size..exits.size { exits[id] is none }
  claim are_in_use(now, exits)

  prove every id in 0..exits.size { exits[id] is not none or has_id(now, id) } by {
    if id >= old_exits.size { prove now[start + id - old_exits.size].id == id }
  }
}

proof fn moves_stay_in_use(
  was: [Entry],
  now: [Entry],
  exits: [Exit?],
  start: Int,
  end: Int,
  to: Int,
  depth: Int,
) {
  require are_in_use(was, exits), are_moved(was, now, start, end, to, depth)
  claim are_in_use(now, exits)
}

proof fn splices_stay_nested(
  was: Workbench,
  now: [Entry],
  start: Int,
  end: Int,
  added: [Chunk],
  depth: Int,
) {
  require is_nested(added), are_spliced(was.entries, now, start, end, added, depth, was.exits.size)
  require is_gap(was.tree(), start, depth),
    end == was.entries.size or was.entries[end].depth <= depth
  claim every entry in now { entry.id < was.exits.size + added.size }
  claim is_nested(tree_of(was.original, was.added + added, now))

  prove every entry in now { entry.id < was.exits.size + added.size }

  (before, after) = (was.tree(), tree_of(was.original, was.added + added, now))
  prove every at in 0..start { after[at] == before[at] }
  prove every at in start..start + added.size {
    after[at].body == added[at - start].body and after[at].depth == added[at - start].depth + depth
  }

  prove every at in start + added.size..now.size {
    after[at] == before[at - added.size + end - start]
  }
}

proof fn moves_stay_nested(was: Workbench, now: [Entry], start: Int, to: Int, depth: Int) {
  require 0 <= start < was.entries.size
  require are_moved(was.entries, now, start, subtree_end(was.tree(), start), to, depth)
  require is_gap(was.tree(), to, depth), not is_around(was.tree(), start, to, depth)
  claim every entry in now { entry.id < was.exits.size }
  claim is_nested(tree_of(was.original, was.added, now))

  (before, after) = (was.tree(), tree_of(was.original, was.added, now))
  end = subtree_end(before, start)
  (count, shift) = (end - start, depth - before[start].depth)

  // Each of the four runs of entries stands for the same chunks as before.
  if to <= start {
    a_run_keeps_its_chunks(was, now, 0, 0, to, 0)
    a_run_keeps_its_chunks(was, now, to, start, end, shift)
    a_run_keeps_its_chunks(was, now, to + count, to, start, 0)
    a_run_keeps_its_chunks(was, now, end, end, before.size, 0)
  } else {
    a_run_keeps_its_chunks(was, now, 0, 0, start, 0)
    a_run_keeps_its_chunks(was, now, start, end, to, 0)
    a_run_keeps_its_chunks(was, now, to - count, start, end, shift)
    a_run_keeps_its_chunks(was, now, to, to, before.size, 0)
  }

  moved_chunks_stay_nested(before, after, start, to, depth)
}

// Whether `now` has `was[start..end]` at position `at`, `shift` levels deeper.
spec fn has_run(now: [Chunk], at: Int, was: [Chunk], start: Int, end: Int, shift: Int) -> Bool {
  0 <= start <= end <= was.size
    and 0 <= at
    and at + end - start <= now.size
    and every here in at..at + end - start {
      edits.is_shifted(now[here], was[start + here - at], shift)
    }
}

proof fn a_run_keeps_its_chunks(
  was: Workbench,
  now: [Entry],
  at: Int,
  start: Int,
  end: Int,
  shift: Int,
) {
  require carries(now, at, was.entries, start, end, shift)
  require every entry in now { entry.id < was.exits.size }
  claim has_run(tree_of(was.original, was.added, now), at, was.tree(), start, end, shift)
}

proof fn moved_chunks_stay_nested(was: [Chunk], now: [Chunk], start: Int, to: Int, depth: Int) {
  require 0 <= start < was.size == now.size, is_nested(was)
  require is_gap(was, to, depth), not is_around(was, start, to, depth)

  spec end = subtree_end(was, start)
  spec shift = depth - was[start].depth

  require if to <= start {
    has_run(now, 0, was, 0, to, 0)
      and has_run(now, to, was, start, end, shift)
      and has_run(now, to + end - start, was, to, start, 0)
      and has_run(now, end, was, end, was.size, 0)
  } else {
    has_run(now, 0, was, 0, start, 0)
      and has_run(now, start, was, end, to, 0)
      and has_run(now, to - (end - start), was, start, end, shift)
      and has_run(now, to, was, to, was.size, 0)
  }

  claim is_nested(now)
}

pub proof fn new_chunks_are_drafted(bench: Workbench, draft: Draft) {
  require bench.has_draft(draft), bench.keeps_new_chunks()
  claim has_each(draft.tree, bench.added)

  prove every n in 0..bench.added.size { has_id(bench.entries, bench.original.size + n) }
}
