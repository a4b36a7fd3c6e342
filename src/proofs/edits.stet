// Why each edit keeps the rules.
part of edits

// Whether `count` chunks were appended to a draft, and nothing else happened to it.
spec fn has_grown(was: Draft, now: Draft, count: Int) -> Bool {
  now.tree.size == was.tree.size + count
    and now.origins.size == was.origins.size + count
    and count >= 0
    and (every at in 0..was.tree.size { now.tree[at] == was.tree[at] })
    and (every at in 0..was.origins.size { now.origins[at] == was.origins[at] })
    and now.exits == was.exits
    and now.changed == was.changed
}

// Whether chunks could go just before position `at`, at this depth, without adopting any others.
pub spec fn is_gap(tree: [Chunk], at: Int, depth: Int) -> Bool {
  0 <= at <= tree.size
    and 0 <= depth <= depth_limit(tree, at)
    and (at == tree.size or tree[at].depth <= depth)
}

proof fn places_are_gaps(place: Place, tree: [Chunk]) {
  require is_nested(tree)
  claim if place.gap(tree) is some(gap) { is_gap(tree, gap.at, gap.depth) }
}

proof fn splices_stay_nested(
  draft: Draft,
  tree: [Chunk],
  start: Int,
  end: Int,
  added: [Chunk],
  depth: Int,
) {
  require is_nested(tree), is_nested(added), is_splice(draft, tree, start, end, added, depth)
  require is_gap(tree, start, depth), end == tree.size or tree[end].depth <= depth
  claim is_nested(draft.tree)
}

proof fn moves_stay_nested(draft: Draft, tree: [Chunk], start: Int, to: Int, depth: Int) {
  require is_nested(tree), is_move(draft, tree, start, to, depth)
  require is_gap(tree, to, depth), not is_around(tree, start, to, depth)
  claim is_nested(draft.tree)
}

proof fn edits_stay_nested(request: Edit, tree: [Chunk], draft: Draft) {
  require is_nested(tree), is_nested(request.new_chunks())
  require request.is_possible(tree), request.results_in(tree, draft)
  claim is_nested(draft.tree)

  match request {
    :remove(path) | :replace(path, _) => if path.position(tree) is some(start) {
      splices_stay_nested(
        draft,
        tree,
        start,
        subtree_end(tree, start),
        request.new_chunks(),
        tree[start].depth,
      )
    }
    :insert(chunks, place) => if place.gap(tree) is some(to) {
      places_are_gaps(place, tree)
      splices_stay_nested(draft, tree, to.at, to.at, chunks, to.depth)
    }
    :move(path, place) => if path.position(tree) is some(start) and place.gap(tree) is some(to) {
      places_are_gaps(place, tree)
      moves_stay_nested(draft, tree, start, to.at, to.depth)
    }
  }
}

proof fn a_run_is_carried(
  draft: Draft,
  at: Int,
  tree: [Chunk],
  start: Int,
  end: Int,
  shift: Int,
  origin: Int,
) {
  require carries(draft, at, tree, start, end, shift)
  claim if start <= origin < end { draft.has_origin(origin) }

  if start <= origin < end { prove draft.origins[at + origin - start] == origin }
}

proof fn what_a_splice_carries(
  draft: Draft,
  tree: [Chunk],
  start: Int,
  end: Int,
  added: [Chunk],
  depth: Int,
  origin: Int,
) {
  require is_splice(draft, tree, start, end, added, depth), 0 <= origin < tree.size
  claim draft.has_origin(origin) == not (start <= origin < end)

  a_run_is_carried(draft, start + added.size, tree, end, tree.size, 0, origin)
}

proof fn a_move_carries_all(
  draft: Draft,
  tree: [Chunk],
  start: Int,
  to: Int,
  depth: Int,
  origin: Int,
) {
  require is_move(draft, tree, start, to, depth), 0 <= origin < tree.size
  claim draft.has_origin(origin)

  end = subtree_end(tree, start)
  (count, shift) = (end - start, depth - tree[start].depth)
  if to <= start {
    a_run_is_carried(draft, to, tree, start, end, shift, origin)
    a_run_is_carried(draft, to + count, tree, to, start, 0, origin)
  } else {
    a_run_is_carried(draft, start, tree, end, to, 0, origin)
    a_run_is_carried(draft, to - count, tree, start, end, shift, origin)
  }
}

proof fn what_is_carried(request: Edit, tree: [Chunk], draft: Draft, origin: Int) {
  require request.results_in(tree, draft), 0 <= origin < tree.size
  claim draft.has_origin(origin) == not request.discards(tree, origin)

  match request {
    :remove(path) | :replace(path, _) => if path.position(tree) is some(start) {
      (end, depth) = (subtree_end(tree, start), tree[start].depth)
      what_a_splice_carries(draft, tree, start, end, request.new_chunks(), depth, origin)
    }
    :insert(chunks, place) => if place.gap(tree) is some(to) {
      what_a_splice_carries(draft, tree, to.at, to.at, chunks, to.depth, origin)
    }
    :move(path, place) => if path.position(tree) is some(start) and place.gap(tree) is some(to) {
      a_move_carries_all(draft, tree, start, to.at, to.depth, origin)
    }
  }
}

pub proof fn new_chunks_are_drafted(request: Edit, tree: [Chunk], draft: Draft) {
  require request.results_in(tree, draft)
  claim has_each(draft.tree, request.new_chunks())
}
