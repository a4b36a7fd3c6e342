// What every job's outcome has to be, for claims. None of this is built into the program.
part of editor

pub spec fn is_locked(tree: [Chunk], known: Set<Tag>) -> Bool {
  any chunk in tree { chunk.is_required and not known.has(chunk.tag) }
}

// Whether each unfamiliar chunk in `now` finds all that it depends on just as it was in `was`,
// inside groups with the same tags.
pub spec fn has_nothing_stale(was: [Chunk], now: [Chunk], known: Set<Tag>) -> Bool {
  every chunk in now {
    known.has(chunk.tag) or every tag in chunk.depends_on {
      tagged(now, tag) == tagged(was, tag) and homes(now, tag) == homes(was, tag)
    }
  }
}

// The first `count` chunks of a draft, without those that are dropped.
spec fn survivors(draft: Draft, effects: Set<Effect>, count: Int) -> List<Chunk> {
  if count <= 0 or count > draft.tree.size { return [] }
  earlier = survivors(draft, effects, count - 1)
  if effects.has(:dropped(count - 1)) { earlier } else { earlier + [draft.tree[count - 1]] }
}

// Whether the chunk at `at` in a draft is dropped, or is carried over from the old file stale.
spec fn needs_line(draft: Draft, effects: Set<Effect>, at: Size) -> Bool {
  effects.has(:dropped(at))
    or (effects.has(:left_stale(at)) and at < draft.origins.size and draft.origins[at] is not none)
}

// The positions of the chunks that need a line, among the first `count` of a draft.
spec fn reported(draft: Draft, effects: Set<Effect>, count: Size) -> List<Size> {
  decreases count
  claim every at: Size {
    result.has(at) == (at < count and needs_line(draft, effects, at))
  }

  claim every n, at in result {
    at < count and every earlier in 0..n { result[earlier] < at }
  }

  if count == 0 { return [] }
  earlier = reported(draft, effects, count - 1)
  if needs_line(draft, effects, count - 1) { earlier + [count - 1] } else { earlier }
}

// Whether this is what the rules did to the chunk at `at` in a draft.
spec fn is_fate(fate: Fate, draft: Draft, effects: Set<Effect>, at: Size) -> Bool {
  match fate {
    :dropped_for(tag) => staleness.is_cause(effects, draft.tree, at, tag)
    :in_stale_group => staleness.is_cause(effects, draft.tree, at, none)
    :stale_for(tag) => staleness.is_stale_for(effects, draft.tree, at, tag)
    :in_removed_group | :in_replaced_group => false
  }
}

// Whether the list has each of those chunks once, in order and with a true reason, and no other.
spec fn lists_effects(notices: [Notice], draft: Draft, effects: Set<Effect>, count: Size) -> Bool {
  notices.size == reported(draft, effects, count).size
    and every n, at in reported(draft, effects, count) {
      draft.origins.get(at) is some(origin)
        and origin == notices[n].origin
        and is_fate(notices[n].fate, draft, effects, at)
    }
}

// Whether an outcome has that list, and keeps all the chunks that aren't dropped as they are.
spec fn is_outcome(outcome: Outcome, draft: Draft, effects: Set<Effect>) -> Bool {
  outcome.tree == survivors(draft, effects, draft.tree.size)
    and lists_effects(outcome.notices, draft, effects, draft.tree.size)
    and outcome.tree.size + outcome.notices.count(listed => listed.is_drop()) == draft.tree.size
}

// Whether that's so, and the effects are just those that follow from the draft's changes.
spec fn follows_rules(
  outcome: Outcome,
  draft: Draft,
  known: Set<Tag>,
  effects: Set<Effect>,
) -> Bool {
  is_outcome(outcome, draft, effects)
    and staleness.are_all_caused(effects, draft.changed, draft.tree, known)
    and staleness.are_complete(effects, draft.changed, draft.tree, known)
}

// Whether an entry in the list names a chunk of the original file, calls it dropped just if it's
// unfamiliar, and blames only a dependency that this chunk declares.
spec fn fits_its_chunk(listed: Notice, original: [Chunk], known: Set<Tag>) -> Bool {
  original.get(listed.origin) is some(chunk)
    and listed.is_drop() != known.has(chunk.tag)
    and if listed.fate is :dropped_for(tag) | :stale_for(tag) { chunk.depends_on.has(tag) }
}

// Whether the chunk that was at `origin` is in the new file.
spec fn is_kept(draft: Draft, effects: Set<Effect>, origin: Int) -> Bool {
  any at, source in draft.origins { source == origin and not effects.has(:dropped(at)) }
}

// Whether the chunk at `origin` is the one that the user asked to remove or replace.
spec fn is_named(request: Edit, original: [Chunk], origin: Int) -> Bool {
  request is :remove(path) | :replace(path, _) and path.position(original) == origin
}

spec fn is_listed_as_dropped(notices: [Notice], origin: Int) -> Bool {
  any listed in notices { listed.origin == origin and listed.is_drop() }
}

spec fn is_listed_as_stale(notices: [Notice], origin: Int) -> Bool {
  any listed in notices { listed.origin == origin and listed.fate is :stale_for(_) }
}

spec fn has_no_repeats(notices: [Notice]) -> Bool {
  every n, listed in notices {
    every earlier in 0..n { notices[earlier].origin != listed.origin }
  }
}

// Whether a line that blames a removal or a replacement is for a chunk that went that way.
spec fn fits_the_edit(listed: Notice, original: [Chunk], request: Edit) -> Bool {
  match listed.fate {
    :in_removed_group => request is :remove(_) and request.discards(original, listed.origin)
    :in_replaced_group => request is :replace(_, _) and request.discards(original, listed.origin)
    :dropped_for(_) | :in_stale_group | :stale_for(_) => true
  }
}

spec fn is_in_file_order(notices: [Notice]) -> Bool {
  every n, listed in notices {
    every earlier in 0..n { notices[earlier].origin < listed.origin }
  }
}

// Whether two lists have the same lines, apart from those for a removed or replaced group's
// contents.
spec fn agree_on_staleness(notices: [Notice], others: [Notice]) -> Bool {
  every listed: Notice {
    listed.fate is :in_removed_group | :in_replaced_group
      or notices.has(listed) == others.has(listed)
  }
}

spec fn drops_moved_chunk(outcome: Outcome, original: [Chunk], request: Edit) -> Bool {
  request is :move(path, _) and any listed in outcome.notices {
    path.position(original) == listed.origin and listed.is_drop()
  }
}

spec fn familiar(tree: [Chunk], known: Set<Tag>) -> List<Chunk> {
  tree.filter(chunk => known.has(chunk.tag))
}

// Whether a path leads to the chunk at `at` in a draft, by way of the original file if it was
// there.
spec fn is_path_for(path: ChunkPath, original: [Chunk], draft: Draft, at: Size) -> Bool {
  draft.origins.get(at) is some(origin)
    and if origin is none {
      path.position(draft.tree) == at
    } else {
      path.position(original) == origin
    }
}

spec fn is_dropped_around(tree: [Chunk], effects: Set<Effect>, group: Size, at: Size) -> Bool {
  at < tree.size
    and edits.is_around(tree, group, at, tree[at].depth)
    and effects.has(:dropped(group))
}

// Whether a loss names the chunk at `at`, the outermost dropped group around it, and a true cause.
spec fn explains(
  loss: Loss,
  original: [Chunk],
  draft: Draft,
  effects: Set<Effect>,
  at: Size,
) -> Bool {
  is_path_for(loss.chunk, original, draft, at) and any group: Size {
    is_path_for(loss.group, original, draft, group)
      and is_dropped_around(draft.tree, effects, group, at)
      and staleness.is_cause(effects, draft.tree, group, loss.cause)
      and every other: Size {
        if is_dropped_around(draft.tree, effects, other, at) { other >= group }
      }
  }
}

// Whether this is why some familiar chunk can't be kept.
spec fn is_true_loss(
  loss: Loss,
  original: [Chunk],
  known: Set<Tag>,
  draft: Draft,
  effects: Set<Effect>,
) -> Bool {
  any at, chunk in draft.tree {
    known.has(chunk.tag) and explains(loss, original, draft, effects, at)
  }
}

// What holds of any outcome. This doesn't go by the rules for what a job changes. It just
// compares the two files.
spec fn is_sound(outcome: Outcome, tree: [Chunk], known: Set<Tag>) -> Bool {
  is_nested(outcome.tree)
    and has_nothing_stale(tree, outcome.tree, known)
    and is_in_file_order(outcome.notices)
    and every listed in outcome.notices { fits_its_chunk(listed, tree, known) }
}
