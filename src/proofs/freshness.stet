// Why dropping chunks doesn't alter the chunks of any tag that isn't affected.
part of editor

// The chunks from position `start` on, without those that are dropped.
spec fn survivors_from(draft: Draft, effects: Set<Effect>, start: Size) -> List<Chunk> {
  decreases draft.tree.size - start

  if start >= draft.tree.size { return [] }
  later = survivors_from(draft, effects, start + 1)
  if effects.has(:dropped(start)) { later } else { [draft.tree[start]] + later }
}

proof fn survivors_split(draft: Draft, effects: Set<Effect>, count: Size) {
  require count <= draft.tree.size
  claim survivors(draft, effects, count) + survivors_from(draft, effects, count)
    == survivors_from(draft, effects, 0)

  if count > 0 { survivors_split(draft, effects, count - 1) }
}

proof fn groups_around_are_affected(
  draft: Draft,
  effects: Set<Effect>,
  known: Set<Tag>,
  group: Size,
  at: Size,
) {
  require staleness.are_complete(effects, draft.changed, draft.tree, known)
  require group < draft.tree.size,
    group <= at < subtree_end(draft.tree, group),
    effects.has(:chunk_affected(at))
  decreases at
  claim effects.has(:tag_affected(draft.tree[group].tag))

  if at > group {
    parent = Size(parent_from(draft.tree, group, at))
    groups_around_are_affected(draft, effects, known, group, parent)
  }
}

proof fn a_run_survives(draft: Draft, effects: Set<Effect>, start: Size, end: Size) {
  require start <= end <= draft.tree.size
  require every at: Size {
    if start <= at < end { not effects.has(:dropped(at)) }
  }

  decreases end - start
  claim survivors_from(draft, effects, start)
    == draft.tree[start..end] + survivors_from(draft, effects, end)

  if start < end { a_run_survives(draft, effects, start + 1, end) }
}

proof fn survivors_start_no_deeper(draft: Draft, effects: Set<Effect>, start: Size, at: Size) {
  require drops_whole_groups(draft.tree, effects),
    start <= at <= draft.tree.size,
    are_dropped(effects, start, at)
  decreases draft.tree.size - at
  claim if survivors_from(draft, effects, at).first() is some(next) {
    next.depth <= draft.tree[start].depth
  }

  if at < draft.tree.size {
    if effects.has(:dropped(at)) {
      survivors_start_no_deeper(draft, effects, start, at + 1)
    } else {
      next_survivor_is_no_deeper(draft.tree, effects, start, at)
    }
  }
}

// A chunk whose tag isn't affected loses nothing that's inside it, and gains nothing.
proof fn a_subtree_survives(draft: Draft, effects: Set<Effect>, known: Set<Tag>, group: Size) {
  require staleness.are_complete(effects, draft.changed, draft.tree, known)
  require group < draft.tree.size, not effects.has(:tag_affected(draft.tree[group].tag))

  spec kept = survivors_from(draft, effects, group)
  claim not effects.has(:dropped(group))
  claim kept[..subtree_end(kept, 0)] == draft.tree[group..subtree_end(draft.tree, group)]

  end = Size(subtree_end(draft.tree, group))
  prove every at: Size {
    if group <= at < end { not effects.has(:dropped(at)) }
  } by {
    if effects.has(:dropped(at)) { groups_around_are_affected(draft, effects, known, group, at) }
  }

  a_run_survives(draft, effects, group, end)
  survivors_start_no_deeper(draft, effects, end, end)
}

proof fn later_tags_survive(
  draft: Draft,
  effects: Set<Effect>,
  known: Set<Tag>,
  tag: Tag,
  start: Size,
) {
  require staleness.are_complete(effects, draft.changed, draft.tree, known)
  require start <= draft.tree.size, not effects.has(:tag_affected(tag))
  decreases draft.tree.size - start
  claim tagged(survivors_from(draft, effects, start), tag) == tagged(draft.tree[start..], tag)

  if start < draft.tree.size {
    later_tags_survive(draft, effects, known, tag, start + 1)
    if draft.tree[start].tag == tag { a_subtree_survives(draft, effects, known, start) }
  }
}

// The groups around a chunk that's kept are kept too.
proof fn a_home_survives(draft: Draft, effects: Set<Effect>, count: Size, at: Size) {
  require drops_whole_groups(draft.tree, effects), count <= at < draft.tree.size
  require not effects.has(:dropped(at))
  require every between in count..at { draft.tree[between].depth >= draft.tree[at].depth }
  decreases count
  claim home_after(survivors(draft, effects, count), draft.tree[at].depth)
    == home_after(draft.tree[..count], draft.tree[at].depth)

  if count > 0 {
    if is_parent(draft.tree, count - 1, at) {
      a_home_survives(draft, effects, count - 1, count - 1)
    } else {
      a_home_survives(draft, effects, count - 1, at)
    }
  }
}

proof fn homes_survive(draft: Draft, effects: Set<Effect>, known: Set<Tag>, tag: Tag, count: Size) {
  require staleness.are_complete(effects, draft.changed, draft.tree, known)
  require count <= draft.tree.size, not effects.has(:tag_affected(tag))
  decreases count
  claim homes(survivors(draft, effects, count), tag) == homes(draft.tree[..count], tag)

  if count > 0 {
    homes_survive(draft, effects, known, tag, count - 1)
    if draft.tree[count - 1].tag == tag {
      prove not effects.has(:dropped(count - 1)) by {
        a_subtree_survives(draft, effects, known, count - 1)
      }

      a_home_survives(draft, effects, count - 1, count - 1)
    }
  }
}

proof fn unaffected_tags_survive(draft: Draft, effects: Set<Effect>, known: Set<Tag>, tag: Tag) {
  require staleness.are_complete(effects, draft.changed, draft.tree, known)
  require not effects.has(:tag_affected(tag))
  claim tagged(survivors(draft, effects, draft.tree.size), tag) == tagged(draft.tree, tag)
  claim homes(survivors(draft, effects, draft.tree.size), tag) == homes(draft.tree, tag)

  homes_survive(draft, effects, known, tag, draft.tree.size)
  survivors_split(draft, effects, draft.tree.size)
  later_tags_survive(draft, effects, known, tag, 0)
}
