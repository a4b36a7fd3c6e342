// What each edit has to do, for claims. None of this is built into the program.
part of edits

// A place for a chunk: just before position `at`, inside `depth` groups.
pub spec data Gap { at: Int, depth: Int }

// Where a place is in a tree, or none if there's no such place.
pub spec fn Place.gap(self, tree: [Chunk]) -> Gap? {
  if @relation is :into and @target.is_top_level() { return Gap { at: tree.size, depth: 0 } }

  target = try @target.position(tree)
  (end, depth) = (subtree_end(tree, target), tree[target].depth)
  match @relation {
    :before => Gap { at: target, depth }
    :after => Gap { at: end, depth }
    :into => if tree[target].body is :group { Gap { at: end, depth: depth + 1 } } else { none }
  }
}

// Whether `group` would hold a chunk that was put just before position `at`, at this depth.
pub spec fn is_around(tree: [Chunk], group: Int, at: Int, depth: Int) -> Bool {
  0 <= group < at <= tree.size
    and tree[group].depth < depth
    and every between in group + 1..at { tree[between].depth > tree[group].depth }
}

spec fn is_tag_around(tree: [Chunk], tag: Tag, at: Int, depth: Int) -> Bool {
  any group in 0..tree.size { is_around(tree, group, at, depth) and tree[group].tag == tag }
}

// Whether a tag's chunks, with all that's inside them and the tags of the groups around them,
// aren't the same in both trees.
pub spec fn differs(was: [Chunk], now: [Chunk], tag: Tag) -> Bool {
  tagged(was, tag) != tagged(now, tag) or homes(was, tag) != homes(now, tag)
}

// Whether the chunk at `right` in `now` is just as the one at `left`
// in `was`, with all that's inside it and the tags of the groups around it.
spec fn is_unchanged(was: [Chunk], left: Int, now: [Chunk], right: Int) -> Bool {
  0 <= left < was.size
    and 0 <= right < now.size
    and home_of(was, left) == home_of(now, right)
    and was[left..subtree_end(was, left)] == now[right..subtree_end(now, right)]
}

// Whether an edit that turned `was` into `now` counts as a change to this tag. A moved chunk has
// changed even if it looks the same, unless the whole file does.
pub spec fn Edit.changes(self, was: [Chunk], now: [Chunk], tag: Tag) -> Bool {
  :move(path, place) = self else return differs(was, now, tag)
  now != was
    and path.position(was) is some(start)
    and place.gap(was) is some(to)
    and is_touched_by_move(was, tag, start, to.at, to.depth)
}

// Whether a tag is on a chunk that's moved, or on a group that it leaves or enters.
spec fn is_touched_by_move(tree: [Chunk], tag: Tag, start: Int, to: Int, depth: Int) -> Bool {
  require 0 <= start < tree.size

  (any chunk in tree[start..subtree_end(tree, start)] { chunk.tag == tag })
    or is_tag_around(tree, tag, start, tree[start].depth)
    or is_tag_around(tree, tag, to, depth)
}

// Whether an edit's paths name chunks and places, and it doesn't move a group into itself.
pub spec fn Edit.is_possible(self, tree: [Chunk]) -> Bool {
  match self {
    :remove(path) | :replace(path, _) => path.position(tree) is not none
    :insert(_, place) => place.gap(tree) is not none
    :move(path, place) => path.position(tree) is some(start)
      and place.gap(tree) is some(to)
      and not is_around(tree, start, to.at, to.depth)
  }
}

// Whether a draft is the tree with this edit made, and with every other chunk as it was.
pub spec fn Edit.results_in(self, tree: [Chunk], draft: Draft) -> Bool {
  match self {
    :remove(path) => path.position(tree) is some(start) and is_replacement(draft, tree, start, [])
    :insert(chunks, place) =>
      place.gap(tree) is some(to) and is_splice(draft, tree, to.at, to.at, chunks, to.depth)
    :replace(path, chunks) =>
      path.position(tree) is some(start) and is_replacement(draft, tree, start, chunks)
    :move(path, place) => path.position(tree) is some(start)
      and place.gap(tree) is some(to)
      and is_move(draft, tree, start, to.at, to.depth)
  }
}

// Whether the chunk at `at` is the one that an edit removes or replaces, or is inside it.
pub spec fn Edit.discards(self, tree: [Chunk], at: Int) -> Bool {
  self is :remove(path) | :replace(path, _)
    and path.position(tree) is some(start)
    and start <= at < subtree_end(tree, start)
}

// How an edit takes the chunk at `at` out of the tree, if it does.
pub spec fn Edit.exit_of(self, tree: [Chunk], at: Int) -> Exit? {
  if not @discards(tree, at) { return none }
  if self is :remove(path) | :replace(path, _) and path.position(tree) == at { return :by_own_path }
  if self is :remove(_) { :with_removed_group } else { :with_replaced_group }
}

// Whether the chunk at `start` has left by its own path, its contents by `exit`, and no other has.
spec fn takes_out(draft: Draft, tree: [Chunk], start: Int, exit: Exit) -> Bool {
  require 0 <= start < tree.size

  draft.exits.size == tree.size
    and draft.exits[start] == :by_own_path
    and every at in 0..tree.size {
      at == start
        or draft.exits[at] == if start < at < subtree_end(tree, start) { exit } else { none }
    }
}

spec fn takes_nothing_out(draft: Draft, tree: [Chunk]) -> Bool {
  draft.exits.size == tree.size and every exit in draft.exits { exit is none }
}

pub spec fn Draft.has_origin(self, origin: Int) -> Bool {
  any source in @origins { source == origin }
}

spec fn is_replacement(draft: Draft, tree: [Chunk], start: Int, added: [Chunk]) -> Bool {
  0 <= start < tree.size
    and is_splice(draft, tree, start, subtree_end(tree, start), added, tree[start].depth)
}

// Whether a draft has `added`, inside `depth` groups, in place of `tree[start..end]`.
spec fn is_splice(
  draft: Draft,
  tree: [Chunk],
  start: Int,
  end: Int,
  added: [Chunk],
  depth: Int,
) -> Bool {
  start <= end
    and draft.tree.size == tree.size - (end - start) + added.size
    and carries(draft, 0, tree, 0, start, 0)
    and adds(draft, start, added, depth)
    and carries(draft, start + added.size, tree, end, tree.size, 0)
}

// Whether a draft has the chunk at `start`, with all that's inside it, just before what was at
// `to`.
spec fn is_move(draft: Draft, tree: [Chunk], start: Int, to: Int, depth: Int) -> Bool {
  if not (0 <= start < tree.size and draft.tree.size == tree.size) { return false }

  end = subtree_end(tree, start)
  (count, shift) = (end - start, depth - tree[start].depth)
  if to <= start {
    carries(draft, 0, tree, 0, to, 0)
      and carries(draft, to, tree, start, end, shift)
      and carries(draft, to + count, tree, to, start, 0)
      and carries(draft, end, tree, end, tree.size, 0)
  } else {
    carries(draft, 0, tree, 0, start, 0)
      and carries(draft, start, tree, end, to, 0)
      and carries(draft, to - count, tree, start, end, shift)
      and carries(draft, to, tree, to, tree.size, 0)
  }
}

// Whether a draft has the chunk at `start` at its top level, with all that's inside it, and no
// other.
pub spec fn is_extraction(draft: Draft, tree: [Chunk], start: Int) -> Bool {
  0 <= start < tree.size
    and draft.tree.size == subtree_end(tree, start) - start
    and carries(draft, 0, tree, start, subtree_end(tree, start), -tree[start].depth)
}

// Whether a draft has `tree[start..end]` at position `at`, `shift` levels deeper, and knows where
// each of those chunks came from.
spec fn carries(draft: Draft, at: Int, tree: [Chunk], start: Int, end: Int, shift: Int) -> Bool {
  0 <= start <= end <= tree.size
    and 0 <= at
    and at + end - start <= draft.tree.size == draft.origins.size
    and every now in at..at + end - start {
      draft.origins[now] is some(was)
        and was == start + now - at
        and is_shifted(draft.tree[now], tree[was], shift)
    }
}

// Whether a draft has these new chunks at position `at`, inside `depth` groups.
spec fn adds(draft: Draft, at: Int, added: [Chunk], depth: Int) -> Bool {
  0 <= at
    and at + added.size <= draft.tree.size == draft.origins.size
    and every now in at..at + added.size {
      draft.origins[now] is none and is_shifted(draft.tree[now], added[now - at], depth)
    }
}

// Whether each chunk that has an origin is the one that was there, apart from its depth, and no two
// have the same origin.
pub spec fn traces_back(draft: Draft, tree: [Chunk]) -> Bool {
  draft.origins.size == draft.tree.size and every at, origin in draft.origins {
    if origin is some(was) {
      was < tree.size
        and is_shifted(draft.tree[at], tree[was], draft.tree[at].depth - tree[was].depth)
        and every other in 0..at { draft.origins[other] != was }
    }
  }
}

// Whether that's so, and each chunk of the tree is either in the draft or has an exit.
pub spec fn accounts_for(draft: Draft, tree: [Chunk]) -> Bool {
  traces_back(draft, tree)
    and draft.exits.size == tree.size
    and every origin in 0..tree.size { draft.has_origin(origin) == (draft.exits[origin] is none) }
}

// Whether two chunks differ only in their depth, and by this much.
pub spec fn is_shifted(now: Chunk, was: Chunk, shift: Int) -> Bool {
  now.depth == was.depth + shift and now == Chunk { ..was, depth: now.depth }
}
