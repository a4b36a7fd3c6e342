// Why an edit's list has just the lines that it should.
part of editor

// Whether these are the lines for what the rules did to a draft, which lost no familiar chunk.
spec fn is_settled(
  notices: [Notice],
  tree: [Chunk],
  known: Set<Tag>,
  draft: Draft,
  effects: Set<Effect>,
) -> Bool {
  edits.traces_back(draft, tree)
    and staleness.are_all_caused(effects, draft.changed, draft.tree, known)
    and staleness.are_complete(effects, draft.changed, draft.tree, known)
    and lists_effects(notices, draft, effects, draft.tree.size)
    and every at, chunk in draft.tree { not (known.has(chunk.tag) and effects.has(:dropped(at))) }
}

// Whether the chunk that was at `origin` has the right lines, if we leave out what was discarded.
spec fn has_right_lines(
  notices: [Notice],
  tree: [Chunk],
  known: Set<Tag>,
  draft: Draft,
  effects: Set<Effect>,
  origin: Int,
) -> Bool {
  require 0 <= origin < tree.size

  is_listed_as_dropped(notices, origin)
      == (draft.has_origin(origin)
        and not known.has(tree[origin].tag)
        and not is_kept(draft, effects, origin))
    and is_listed_as_stale(notices, origin)
      == (known.has(tree[origin].tag)
        and is_kept(draft, effects, origin)
        and any tag in tree[origin].depends_on { effects.has(:tag_affected(tag)) })
}

proof fn lines_follow_effects(
  notices: [Notice],
  tree: [Chunk],
  draft: Draft,
  effects: Set<Effect>,
  at: Size,
  origin: Int,
) {
  require edits.traces_back(draft, tree), lists_effects(notices, draft, effects, draft.tree.size)
  require at < draft.tree.size, draft.origins[at] == origin
  require not (effects.has(:dropped(at)) and effects.has(:left_stale(at)))
  claim is_listed_as_dropped(notices, origin) == effects.has(:dropped(at))
  claim is_listed_as_stale(notices, origin) == effects.has(:left_stale(at))
  claim is_kept(draft, effects, origin) == not effects.has(:dropped(at))
}

proof fn carried_chunks_have_right_lines(
  notices: [Notice],
  tree: [Chunk],
  known: Set<Tag>,
  draft: Draft,
  effects: Set<Effect>,
  origin: Int,
) {
  require is_settled(notices, tree, known, draft, effects), 0 <= origin < tree.size
  claim has_right_lines(notices, tree, known, draft, effects, origin)

  if draft.origins.find_where(source => source == origin) is some(at) {
    staleness.what_is_left_stale(effects, draft.changed, draft.tree, known, at)
    lines_follow_effects(notices, tree, draft, effects, at, origin)
  }
}

proof fn lines_fit_their_chunks(
  notices: [Notice],
  tree: [Chunk],
  known: Set<Tag>,
  draft: Draft,
  effects: Set<Effect>,
) {
  require is_settled(notices, tree, known, draft, effects)
  claim every listed in notices { fits_its_chunk(listed, tree, known) }
  claim every listed in notices { draft.has_origin(listed.origin) }
  claim has_no_repeats(notices)

  positions = reported(draft, effects, draft.tree.size)
  prove every n in 0..notices.size { fits_its_chunk(notices[n], tree, known) } by {
    staleness.what_is_left_stale(effects, draft.changed, draft.tree, known, positions[n])
  }
}

// Whether the chunk at `origin` is unfamiliar, and inside the one that's removed or replaced.
spec fn is_lost_inside(request: Edit, tree: [Chunk], known: Set<Tag>, origin: Int) -> Bool {
  request.discards(tree, origin)
    and not is_named(request, tree, origin)
    and not known.has(tree[origin].tag)
}

spec fn fate_of_contents(request: Edit) -> Fate {
  if request is :remove(_) { :in_removed_group } else { :in_replaced_group }
}

// Whether `now` has the lines of `was`, and one for each of those chunks.
spec fn adds_contents(
  now: [Notice],
  was: [Notice],
  tree: [Chunk],
  known: Set<Tag>,
  request: Edit,
) -> Bool {
  every listed: Notice {
    now.has(listed)
      == (was.has(listed)
        or (listed.fate == fate_of_contents(request)
          and is_lost_inside(request, tree, known, listed.origin)))
  }
}

proof fn what_contents_add(
  now: [Notice],
  was: [Notice],
  tree: [Chunk],
  known: Set<Tag>,
  request: Edit,
) {
  require adds_contents(now, was, tree, known, request), tree.size <= 1 << 56
  require every listed in was {
    fits_its_chunk(listed, tree, known)
      and listed.fate is not :in_removed_group | :in_replaced_group
  }

  claim every listed in now {
    fits_its_chunk(listed, tree, known) and fits_the_edit(listed, tree, request)
  }

  claim every origin in 0..tree.size {
    is_listed_as_stale(now, origin) == is_listed_as_stale(was, origin)
  }

  claim every origin in 0..tree.size {
    is_listed_as_dropped(now, origin)
      == (is_listed_as_dropped(was, origin) or is_lost_inside(request, tree, known, origin))
  } by {
    if is_lost_inside(request, tree, known, origin) {
      prove now.has(Notice { origin: Size(origin), fate: fate_of_contents(request) })
    }
  }
}
