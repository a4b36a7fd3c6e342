// What every job's outcome has to be, for claims. None of this is built into the program.
part of editor

// ## What can be seen in the two files

// What holds of any outcome. This doesn't go by the rules for what a job changes. It just
// compares the two files.
spec fn is_sound(outcome: Outcome, tree: [Chunk], known: Set<Tag>) -> Bool {
  is_nested(outcome.tree)
    and has_nothing_stale(tree, outcome.tree, known)
    and is_in_file_order(outcome.notices)
    and every listed in outcome.notices { fits_its_chunk(listed, tree, known) }
}

// Whether each unfamiliar chunk in `now` finds all that it depends on just as it was in `was`,
// inside groups with the same tags.
pub spec fn has_nothing_stale(was: [Chunk], now: [Chunk], known: Set<Tag>) -> Bool {
  every chunk in now {
    known.has(chunk.tag) or every tag in chunk.depends_on {
      tagged(now, tag) == tagged(was, tag) and homes(now, tag) == homes(was, tag)
    }
  }
}

spec fn is_in_file_order(notices: [Notice]) -> Bool {
  every n, listed in notices {
    every earlier in 0..n { notices[earlier].origin < listed.origin }
  }
}

// Whether an entry in the list names a chunk of the original file, calls it dropped just if it's
// unfamiliar, and blames only a dependency that this chunk declares.
spec fn fits_its_chunk(listed: Notice, original: [Chunk], known: Set<Tag>) -> Bool {
  original.get(listed.origin) is some(chunk)
    and listed.is_drop() != known.has(chunk.tag)
    and if listed.fate is :dropped_for(tag) | :stale_for(tag) { chunk.depends_on.has(tag) }
}

spec fn familiar(tree: [Chunk], known: Set<Tag>) -> List<Chunk> {
  tree.filter(chunk => known.has(chunk.tag))
}

// ## What has to follow from a draft

// Whether an outcome keeps all the chunks that aren't dropped as they are, and has the right list.
spec fn is_outcome(
  outcome: Outcome,
  original: [Chunk],
  known: Set<Tag>,
  draft: Draft,
  effects: Set<Effect>,
) -> Bool {
  outcome.tree == survivors(draft, effects, draft.tree.size)
    and is_right_list(outcome.notices, original, known, draft, effects)
}

// Whether that's so, and the effects are just those that follow from the draft's changes.
spec fn follows_rules(
  outcome: Outcome,
  original: [Chunk],
  known: Set<Tag>,
  draft: Draft,
  effects: Set<Effect>,
) -> Bool {
  is_outcome(outcome, original, known, draft, effects)
    and staleness.are_all_caused(effects, draft.changed, draft.tree, known)
    and staleness.are_complete(effects, draft.changed, draft.tree, known)
}

// The first `count` chunks of a draft, without those that are dropped.
spec fn survivors(draft: Draft, effects: Set<Effect>, count: Int) -> List<Chunk> {
  if count <= 0 or count > draft.tree.size { return [] }
  earlier = survivors(draft, effects, count - 1)
  if effects.has(:dropped(count - 1)) { earlier } else { earlier + [draft.tree[count - 1]] }
}

// Whether the chunk that was at `origin` is in the new file.
spec fn is_kept(draft: Draft, effects: Set<Effect>, origin: Int) -> Bool {
  any at, source in draft.origins { source == origin and not effects.has(:dropped(at)) }
}

// Whether a list has a line for just the right chunks, once each, in order and with a true reason.
spec fn is_right_list(
  notices: [Notice],
  original: [Chunk],
  known: Set<Tag>,
  draft: Draft,
  effects: Set<Effect>,
) -> Bool {
  draft.exits.size == original.size
    and is_in_file_order(notices)
    and (every listed in notices { has_true_reason(listed, draft, effects) })
    and every origin in 0..original.size {
      has_right_lines(notices, original, known, draft, effects, origin)
    }
}

// However an unfamiliar chunk is lost, it's listed as dropped, unless it was named or left behind.
// No other is. Just the familiar chunks that are carried over, and whose dependencies the change
// has reached, are listed as stale.
spec fn has_right_lines(
  notices: [Notice],
  original: [Chunk],
  known: Set<Tag>,
  draft: Draft,
  effects: Set<Effect>,
  origin: Int,
) -> Bool {
  require 0 <= origin < original.size == draft.exits.size

  chunk = original[origin]
  is_listed_as_dropped(notices, origin)
      == not (known.has(chunk.tag)
        or is_kept(draft, effects, origin)
        or draft.exits[origin] is some(:by_own_path | :left_behind))
    and is_listed_as_stale(notices, origin)
      == (known.has(chunk.tag)
        and is_kept(draft, effects, origin)
        and any tag in chunk.depends_on { effects.has(:tag_affected(tag)) })
}

spec fn is_listed_as_dropped(notices: [Notice], origin: Int) -> Bool {
  any listed in notices { listed.origin == origin and listed.is_drop() }
}

spec fn is_listed_as_stale(notices: [Notice], origin: Int) -> Bool {
  any listed in notices { listed.origin == origin and listed.fate is :stale_for(_) }
}

spec fn has_true_reason(listed: Notice, draft: Draft, effects: Set<Effect>) -> Bool {
  went_with_its_group(listed, draft) or any at, origin in draft.origins {
    origin == listed.origin and is_fate(listed.fate, draft, effects, at)
  }
}

// Whether a line blames a removal or a replacement, and is for a chunk that went that way.
spec fn went_with_its_group(listed: Notice, draft: Draft) -> Bool {
  listed.origin < draft.exits.size and match listed.fate {
    :in_removed_group => draft.exits[listed.origin] == :with_removed_group
    :in_replaced_group => draft.exits[listed.origin] == :with_replaced_group
    :dropped_for(_) | :in_stale_group | :stale_for(_) => false
  }
}

// Whether this is what the rules did to the chunk at `at` in a draft.
spec fn is_fate(fate: Fate, draft: Draft, effects: Set<Effect>, at: Size) -> Bool {
  match fate {
    :dropped_for(tag) => staleness.is_cause(effects, draft.tree, at, tag)
    :in_stale_group => staleness.is_cause(effects, draft.tree, at, none)
    :stale_for(tag) => staleness.is_stale_for(effects, draft.tree, at, tag)
    :in_removed_group | :in_replaced_group => false
  }
}

// ## What a refusal has to say

pub spec fn is_locked(tree: [Chunk], known: Set<Tag>) -> Bool {
  any chunk in tree { chunk.is_required and not known.has(chunk.tag) }
}

// Whether a path leads to the chunk at `at` in a draft, by way of the original file if it was
// there.
spec fn is_path_for(path: ChunkPath, original: [Chunk], draft: Draft, at: Size) -> Bool {
  draft.origins.get(at) is some(origin)
    and if origin is none {
      path.position(draft.tree) == at
    } else {
      path.position(original) == origin
    }
}

spec fn is_dropped_around(tree: [Chunk], effects: Set<Effect>, group: Size, at: Size) -> Bool {
  at < tree.size
    and edits.is_around(tree, group, at, tree[at].depth)
    and effects.has(:dropped(group))
}

// Whether a loss names the chunk at `at`, the outermost dropped group around it, and a true cause.
spec fn explains(
  loss: Loss,
  original: [Chunk],
  draft: Draft,
  effects: Set<Effect>,
  at: Size,
) -> Bool {
  is_path_for(loss.chunk, original, draft, at) and any group: Size {
    is_path_for(loss.group, original, draft, group)
      and is_dropped_around(draft.tree, effects, group, at)
      and staleness.is_cause(effects, draft.tree, group, loss.cause)
      and every other: Size {
        if is_dropped_around(draft.tree, effects, other, at) { other >= group }
      }
  }
}

// Whether this is why some familiar chunk can't be kept.
spec fn is_true_loss(
  loss: Loss,
  original: [Chunk],
  known: Set<Tag>,
  draft: Draft,
  effects: Set<Effect>,
) -> Bool {
  any at, chunk in draft.tree {
    known.has(chunk.tag) and explains(loss, original, draft, effects, at)
  }
}
