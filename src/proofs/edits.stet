// Why each edit keeps the rules.
part of edits

// Whether `count` chunks were appended to a draft, and nothing else happened to it.
spec fn has_grown(was: Draft, now: Draft, count: Int) -> Bool {
  now.tree.size == was.tree.size + count
    and now.origins.size == was.origins.size + count
    and count >= 0
    and (every at in 0..was.tree.size { now.tree[at] == was.tree[at] })
    and (every at in 0..was.origins.size { now.origins[at] == was.origins[at] })
    and now.changed == was.changed
}

// Whether chunks could go just before position `at`, at this depth, without adopting any others.
spec fn is_gap(tree: [Chunk], at: Int, depth: Int) -> Bool {
  0 <= at <= tree.size
    and 0 <= depth <= depth_limit(tree, at)
    and (at == tree.size or tree[at].depth <= depth)
}

proof fn places_are_gaps(place: Place, tree: [Chunk]) {
  require is_nested(tree)
  claim if place.gap(tree) is some(gap) { is_gap(tree, gap.at, gap.depth) }
}

proof fn splices_stay_nested(
  draft: Draft,
  tree: [Chunk],
  start: Int,
  end: Int,
  added: [Chunk],
  depth: Int,
) {
  require is_nested(tree), is_nested(added), is_splice(draft, tree, start, end, added, depth)
  require is_gap(tree, start, depth), end == tree.size or tree[end].depth <= depth
  claim is_nested(draft.tree)
}

proof fn moves_stay_nested(draft: Draft, tree: [Chunk], start: Int, to: Int, depth: Int) {
  require is_nested(tree), is_move(draft, tree, start, to, depth)
  require is_gap(tree, to, depth), not is_around(tree, start, to, depth)
  claim is_nested(draft.tree)
}

proof fn edits_stay_nested(request: Edit, tree: [Chunk], draft: Draft) {
  require is_nested(tree), is_nested(request.new_chunks())
  require request.is_possible(tree), request.results_in(tree, draft)
  claim is_nested(draft.tree)

  match request {
    :remove(path) | :replace(path, _) => if path.position(tree) is some(start) {
      splices_stay_nested(
        draft,
        tree,
        start,
        subtree_end(tree, start),
        request.new_chunks(),
        tree[start].depth,
      )
    }
    :insert(chunks, place) => if place.gap(tree) is some(to) {
      places_are_gaps(place, tree)
      splices_stay_nested(draft, tree, to.at, to.at, chunks, to.depth)
    }
    :move(path, place) => if path.position(tree) is some(start) and place.gap(tree) is some(to) {
      places_are_gaps(place, tree)
      moves_stay_nested(draft, tree, start, to.at, to.depth)
    }
  }
}
