// Why each edit keeps the rules.
part of edits

// Whether `count` chunks were appended to a draft, and nothing else happened to it.
spec fn has_grown(was: Draft, now: Draft, count: Int) -> Bool {
  now.tree.size == was.tree.size + count
    and now.origins.size == was.origins.size + count
    and count >= 0
    and (every at in 0..was.tree.size { now.tree[at] == was.tree[at] })
    and (every at in 0..was.origins.size { now.origins[at] == was.origins[at] })
    and now.changed == was.changed
}

// Whether chunks could go just before position `at`, at this depth, without adopting any others.
spec fn is_gap(tree: [Chunk], at: Int, depth: Int) -> Bool {
  0 <= at <= tree.size
    and 0 <= depth <= depth_limit(tree, at)
    and (at == tree.size or tree[at].depth <= depth)
}
