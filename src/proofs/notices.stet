// Why an edit's list has just the lines that it should.
part of editor

// Whether the chunk at `at` in a draft is dropped, or is carried over from the old file stale.
spec fn needs_line(draft: Draft, effects: Set<Effect>, at: Size) -> Bool {
  effects.has(:dropped(at))
    or (effects.has(:left_stale(at)) and at < draft.origins.size and draft.origins[at] is not none)
}

// The positions of the chunks that need a line, among the first `count` of a draft.
spec fn reported(draft: Draft, effects: Set<Effect>, count: Size) -> List<Size> {
  decreases count
  claim every at: Size {
    result.has(at) == (at < count and needs_line(draft, effects, at))
  }

  claim every n, at in result {
    at < count and every earlier in 0..n { result[earlier] < at }
  }

  if count == 0 { return [] }
  earlier = reported(draft, effects, count - 1)
  if needs_line(draft, effects, count - 1) { earlier + [count - 1] } else { earlier }
}

// Whether the list has each of those chunks once, in order and with a true reason, and no other.
spec fn lists_effects(notices: [Notice], draft: Draft, effects: Set<Effect>, count: Size) -> Bool {
  notices.size == reported(draft, effects, count).size
    and every n, at in reported(draft, effects, count) {
      draft.origins.get(at) is some(origin)
        and origin == notices[n].origin
        and is_fate(notices[n].fate, draft, effects, at)
    }
}

spec fn has_no_repeats(notices: [Notice]) -> Bool {
  every n, listed in notices {
    every earlier in 0..n { notices[earlier].origin != listed.origin }
  }
}

// Whether these are the lines for what the rules did to a draft, which lost no familiar chunk.
spec fn is_settled(
  notices: [Notice],
  tree: [Chunk],
  known: Set<Tag>,
  draft: Draft,
  effects: Set<Effect>,
) -> Bool {
  edits.accounts_for(draft, tree)
    and staleness.are_all_caused(effects, draft.changed, draft.tree, known)
    and staleness.are_complete(effects, draft.changed, draft.tree, known)
    and lists_effects(notices, draft, effects, draft.tree.size)
    and every at, chunk in draft.tree { not (known.has(chunk.tag) and effects.has(:dropped(at))) }
}

proof fn lines_follow_effects(
  notices: [Notice],
  tree: [Chunk],
  draft: Draft,
  effects: Set<Effect>,
  at: Size,
  origin: Int,
) {
  require edits.traces_back(draft, tree), lists_effects(notices, draft, effects, draft.tree.size)
  require at < draft.tree.size, draft.origins[at] == origin
  require not (effects.has(:dropped(at)) and effects.has(:left_stale(at)))
  claim is_listed_as_dropped(notices, origin) == effects.has(:dropped(at))
  claim is_listed_as_stale(notices, origin) == effects.has(:left_stale(at))
  claim is_kept(draft, effects, origin) == not effects.has(:dropped(at))
}

proof fn lines_fit_their_chunks(
  notices: [Notice],
  tree: [Chunk],
  known: Set<Tag>,
  draft: Draft,
  effects: Set<Effect>,
) {
  require is_settled(notices, tree, known, draft, effects)
  claim every listed in notices { fits_its_chunk(listed, tree, known) }
  claim every listed in notices { draft.has_origin(listed.origin) }
  claim every listed in notices { has_true_reason(listed, draft, effects) }
  claim has_no_repeats(notices)

  positions = reported(draft, effects, draft.tree.size)
  prove every n in 0..notices.size { fits_its_chunk(notices[n], tree, known) } by {
    staleness.what_is_left_stale(effects, draft.changed, draft.tree, known, positions[n])
  }
}

// Whether this is the line for an unfamiliar chunk that went with a removed or replaced group.
spec fn is_lost_content(listed: Notice, tree: [Chunk], known: Set<Tag>, draft: Draft) -> Bool {
  went_with_its_group(listed, draft)
    and listed.origin < tree.size
    and not known.has(tree[listed.origin].tag)
}

// Whether `now` has the lines of `was`, and all of those.
spec fn adds_contents(
  now: [Notice],
  was: [Notice],
  tree: [Chunk],
  known: Set<Tag>,
  draft: Draft,
) -> Bool {
  every listed: Notice {
    now.has(listed) == (was.has(listed) or is_lost_content(listed, tree, known, draft))
  }
}

proof fn each_chunk_has_right_lines(
  now: [Notice],
  was: [Notice],
  tree: [Chunk],
  known: Set<Tag>,
  draft: Draft,
  effects: Set<Effect>,
  origin: Size,
) {
  require is_settled(was, tree, known, draft, effects), adds_contents(now, was, tree, known, draft)
  require origin < tree.size
  claim has_right_lines(now, tree, known, draft, effects, origin)

  if draft.origins.find_where(source => source == origin) is some(at) {
    staleness.what_is_left_stale(effects, draft.changed, draft.tree, known, at)
    lines_follow_effects(was, tree, draft, effects, at, origin)
    prove is_listed_as_dropped(now, origin) == is_listed_as_dropped(was, origin)
    prove is_listed_as_stale(now, origin) == is_listed_as_stale(was, origin)
  } else {
    lines_fit_their_chunks(was, tree, known, draft, effects)
    removed = Notice { origin, fate: :in_removed_group }
    replaced = Notice { origin, fate: :in_replaced_group }
    prove now.has(removed) == is_lost_content(removed, tree, known, draft)
    prove now.has(replaced) == is_lost_content(replaced, tree, known, draft)
  }
}
