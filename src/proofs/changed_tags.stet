// Why an edit lists just the tags whose chunks it changed. Each edit swaps one run of chunks for
// another, and a move does that twice.
part of edits

// Whether the first of these chunks, if there is one, is inside at most `depth` groups.
spec fn starts_by(chunks: [Chunk], depth: Int) -> Bool {
  chunks.size == 0 or chunks[0].depth <= depth
}

// Whether these are some chunks at `depth`, each with all that's inside it.
spec fn is_run(chunks: [Chunk], depth: Int) -> Bool {
  starts_by(chunks, depth) and every chunk in chunks { chunk.depth >= depth }
}

// If no group with this tag is open where two lists meet, each list has its own chunks with it.
proof fn tagged_splits(front: [Chunk], back: [Chunk], depth: Int, tag: Tag) {
  require starts_by(back, depth), not is_tag_around(front, tag, front.size, depth)
  claim tagged(front + back, tag) == tagged(front, tag) + tagged(back, tag)

  if front.size > 0 { tagged_splits(front[1..], back, depth, tag) }
}

// A group changes if what's in it does.
proof fn a_group_around_differs(
  front: [Chunk],
  was: [Chunk],
  now: [Chunk],
  back: [Chunk],
  depth: Int,
  group: Int,
) {
  require is_around(front, group, front.size, depth),
    is_run(was, depth),
    is_run(now, depth),
    was != now
  claim tagged(front + was + back, front[group].tag) != tagged(front + now + back, front[group].tag)

  if group > 0 {
    a_group_around_differs(front[1..], was, now, back, depth, group - 1)
  }
}

proof fn what_a_swap_changes(
  front: [Chunk],
  was: [Chunk],
  now: [Chunk],
  back: [Chunk],
  depth: Int,
  tag: Tag,
) {
  require is_run(was, depth), is_run(now, depth), starts_by(back, depth)
  claim differs(front + was + back, front + now + back, tag)
    == (differs(was, now, tag) or (was != now and is_tag_around(front, tag, front.size, depth)))

  what_a_swap_regroups(front, was, now, back, depth, tag)
  if is_tag_around(front, tag, front.size, depth) {
    prove every group in 0..front.size {
      if is_around(front, group, front.size, depth) and was != now {
        tagged(front + was + back, front[group].tag) != tagged(front + now + back, front[group].tag)
      }
    } by {
      a_group_around_differs(front, was, now, back, depth, group)
    }
  } else {
    tagged_splits(front, was + back, depth, tag)
    tagged_splits(front, now + back, depth, tag)
    tagged_splits(was, back, depth, tag)
    tagged_splits(now, back, depth, tag)
  }
}

// The groups around a place depend only on the chunks before it.
proof fn around_looks_back(front: [Chunk], tree: [Chunk], depth: Int, tag: Tag) {
  require front.size <= tree.size, front == tree[..front.size]
  claim is_tag_around(front, tag, front.size, depth) == is_tag_around(tree, tag, front.size, depth)
}

proof fn what_a_splice_changes(
  draft: Draft,
  tree: [Chunk],
  start: Int,
  end: Int,
  added: [Chunk],
  depth: Int,
  tag: Tag,
) {
  require is_splice(draft, tree, start, end, added, depth), starts_by(added, 0)
  require is_run(tree[start..end], depth), starts_by(tree[end..], depth)

  spec was = tree[start..end]
  spec now = draft.tree[start..start + added.size]
  claim differs(tree, draft.tree, tag)
    == (differs(was, now, tag) or (was != now and is_tag_around(tree, tag, start, depth)))
  claim (tagged(now, tag).size > 0) == any chunk in added { chunk.tag == tag }

  prove draft.tree == tree[..start] + now + tree[end..]
  what_a_swap_changes(tree[..start], was, now, tree[end..], depth, tag)
}

// The positions, from `start` on, of the chunks that have this tag.
spec fn positions_from(chunks: [Chunk], tag: Tag, start: Int) -> List<Size> {
  decreases chunks.size - start
  claim every at in result { at < chunks.size }

  if not (0 <= start < chunks.size and start <= 1 << 56) { return [] }
  later = positions_from(chunks, tag, start + 1)
  if chunks[start].tag == tag { [Size(start)] + later } else { later }
}

proof fn positions_lead_to_tagged(chunks: [Chunk], tag: Tag, start: Int) {
  require 0 <= start <= chunks.size <= 1 << 56
  decreases chunks.size - start

  spec positions = positions_from(chunks, tag, start)
  claim tagged(chunks[start..], tag).size == positions.size
  claim every n, at in positions {
    tagged(chunks[start..], tag)[n] == chunks[at..subtree_end(chunks, at)]
  }

  if start < chunks.size { positions_lead_to_tagged(chunks, tag, start + 1) }
}

spec fn are_all_unchanged(was: [Chunk], in_was: [Size], now: [Chunk], in_now: [Size]) -> Bool {
  in_was.size == in_now.size
    and every n in 0..in_was.size { is_unchanged(was, in_was[n], now, in_now[n]) }
}

proof fn unchanged_chunks_dont_differ(was: [Chunk], now: [Chunk], tag: Tag) {
  require was.size <= 1 << 56, now.size <= 1 << 56

  spec in_was = positions_from(was, tag, 0)
  spec in_now = positions_from(now, tag, 0)
  claim differs(was, now, tag) == not are_all_unchanged(was, in_was, now, in_now)

  // On each side, the positions pick out just what `differs` compares.
  positions_lead_to_tagged(was, tag, 0)
  positions_lead_to_tagged(now, tag, 0)
  positions_lead_to_homes(was, tag, 0)
  positions_lead_to_homes(now, tag, 0)
  prove homes(was, tag) == in_was.map(at => home_of(was, at))
  prove homes(now, tag) == in_now.map(at => home_of(now, at))
  if are_all_unchanged(was, in_was, now, in_now) {
    prove every n in 0..in_was.size { tagged(was, tag)[n] == tagged(now, tag)[n] }
    prove every n in 0..in_was.size { homes(was, tag)[n] == homes(now, tag)[n] }
  }
}

proof fn a_move_leaves_other_tags(
  draft: Draft,
  tree: [Chunk],
  start: Int,
  to: Int,
  depth: Int,
  tag: Tag,
) {
  require is_move(draft, tree, start, to, depth), is_gap(tree, to, depth)
  require not is_around(tree, start, to, depth), not is_touched_by_move(tree, tag, start, to, depth)
  claim not differs(tree, draft.tree, tag)

  end = subtree_end(tree, start)
  landing = if to <= start { to } else { to - (end - start) }
  (taken, put) = (tree[start..end], draft.tree[landing..landing + end - start])
  prove tagged(taken, tag).size == 0 and tagged(put, tag).size == 0
  around_looks_back(tree[..start], tree, tree[start].depth, tag)
  around_looks_back(tree[..to], tree, depth, tag)

  // The later of the two swaps is made first, so that it doesn't disturb what's before the other.
  if to <= start {
    back = tree[to..start] + tree[end..]
    what_a_swap_changes(tree[..start], taken, [], tree[end..], tree[start].depth, tag)
    what_a_swap_changes(tree[..to], [], put, back, depth, tag)
    prove tree == tree[..start] + taken + tree[end..]
    prove tree[..start] + [] + tree[end..] == tree[..to] + [] + back
    prove draft.tree == tree[..to] + put + back
  } else {
    back = tree[end..to] + put + tree[to..]
    what_a_swap_changes(tree[..to], [], put, tree[to..], depth, tag)
    what_a_swap_changes(tree[..start], taken, [], back, tree[start].depth, tag)
    prove tree == tree[..to] + [] + tree[to..]
    prove tree[..to] + put + tree[to..] == tree[..start] + taken + back
    prove draft.tree == tree[..start] + [] + back
  }
}

proof fn tagged_counts(chunks: [Chunk], tag: Tag) {
  claim tagged(chunks, tag).size == chunks.count(chunk => chunk.tag == tag)

  if chunks.size > 0 { tagged_counts(chunks[1..], tag) }
}

proof fn tagged_starts_with_the_first(chunks: [Chunk], tag: Tag, first: Int) {
  require 0 <= first < chunks.size, chunks[first].tag == tag
  require every earlier in 0..first { chunks[earlier].tag != tag }
  claim tagged(chunks, tag)[0].first() == chunks[first]

  if first > 0 { tagged_starts_with_the_first(chunks[1..], tag, first - 1) }
}

proof fn what_an_extraction_changes(draft: Draft, tree: [Chunk], start: Int, tag: Tag) {
  require is_nested(tree), is_extraction(draft, tree, start)

  spec end = subtree_end(tree, start)
  spec is_outside = (any chunk in tree[..start] { chunk.tag == tag })
    or (any chunk in tree[end..] { chunk.tag == tag })
  claim differs(tree, draft.tree, tag)
    == (is_outside or (tree[start].depth > 0 and any chunk in tree { chunk.tag == tag }))

  (front, inside, back) = (tree[..start], tree[start..end], tree[end..])
  if is_outside {
    // Fewer chunks have the tag.
    tagged_counts(tree, tag)
    tagged_counts(draft.tree, tag)
    prove draft.tree.count(chunk => chunk.tag == tag) == inside.count(chunk => chunk.tag == tag)
  } else if tree[start].depth == 0 {
    prove draft.tree == inside
    what_a_swap_changes([], front, [], inside + back, 0, tag)
    what_a_swap_changes(inside, back, [], [], 0, tag)
  } else if inside.find_where(chunk => chunk.tag == tag) is some(first) {
    // The first that has it is less deep.
    tagged_starts_with_the_first(tree, tag, start + first)
    tagged_starts_with_the_first(draft.tree, tag, first)
  }
}
