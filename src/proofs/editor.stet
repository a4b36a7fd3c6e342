// Facts about the chunks that survive an edit, each by induction on their count.
part of editor

proof fn familiar_chunks_survive(draft: Draft, effects: Set<Effect>, known: Set<Tag>, count: Size) {
  require count <= draft.tree.size
  require every at, chunk in draft.tree { not (known.has(chunk.tag) and effects.has(:dropped(at))) }
  claim familiar(survivors(draft, effects, count), known) == familiar(draft.tree[..count], known)

  if count > 0 { familiar_chunks_survive(draft, effects, known, count - 1) }
}

proof fn new_chunks_survive(was: [Chunk], now: [Chunk], known: Set<Tag>, added: [Chunk]) {
  require familiar(now, known) == familiar(was, known), has_each(was, added)
  require every chunk in added { known.has(chunk.tag) }
  claim has_each(now, added)
}

proof fn survivors_are_fresh(draft: Draft, effects: Set<Effect>, known: Set<Tag>, count: Size) {
  require count <= draft.tree.size,
    staleness.are_complete(effects, draft.changed, draft.tree, known)
  claim every chunk in survivors(draft, effects, count) {
    known.has(chunk.tag) or not chunk.depends_on.any(tag => effects.has(:tag_affected(tag)))
  }

  if count > 0 { survivors_are_fresh(draft, effects, known, count - 1) }
}

proof fn all_survive(draft: Draft, effects: Set<Effect>, count: Size) {
  require count <= draft.tree.size
  claim if effects.is_empty() { survivors(draft, effects, count) == draft.tree[..count] }

  if count > 0 { all_survive(draft, effects, count - 1) }
}

// Whether all that's inside a dropped group is dropped too.
spec fn drops_whole_groups(tree: [Chunk], effects: Set<Effect>) -> Bool {
  every group: Size {
    every at: Size {
      if is_parent(tree, group, at) and effects.has(:dropped(group)) { effects.has(:dropped(at)) }
    }
  }
}

// Whether every chunk in `start..end` is dropped.
spec fn are_dropped(effects: Set<Effect>, start: Int, end: Int) -> Bool {
  every at: Size {
    if start <= at < end { effects.has(:dropped(at)) }
  }
}

// The first chunk that's kept after some dropped ones isn't inside any of them.
proof fn next_survivor_is_no_deeper(tree: [Chunk], effects: Set<Effect>, start: Size, at: Size) {
  require drops_whole_groups(tree, effects), start <= at < tree.size
  require are_dropped(effects, start, at), not effects.has(:dropped(at))
  claim tree[at].depth <= tree[start].depth

  if tree[at].depth > tree[start].depth {
    parent = Size(parent_from(tree, start, at))
    prove effects.has(:dropped(parent))
  }
}

// The position just past the last of the first `count` chunks that's kept, or 0.
spec fn kept_end(effects: Set<Effect>, count: Size) -> Size {
  decreases count
  claim result <= count and are_dropped(effects, result, count)

  if count > 0 and effects.has(:dropped(count - 1)) { kept_end(effects, count - 1) } else { count }
}

proof fn survivors_stay_nested(draft: Draft, effects: Set<Effect>, known: Set<Tag>, count: Size) {
  require count <= draft.tree.size,
    staleness.are_complete(effects, draft.changed, draft.tree, known)
  claim if is_nested(draft.tree) { is_nested(survivors(draft, effects, count)) }
  claim depth_limit(survivors(draft, effects, count), survivors(draft, effects, count).size)
    == depth_limit(draft.tree, kept_end(effects, count))

  if count > 0 {
    survivors_stay_nested(draft, effects, known, count - 1)
    if not effects.has(:dropped(count - 1)) {
      next_survivor_is_no_deeper(draft.tree, effects, kept_end(effects, count - 1), count - 1)
    }
  }
}
