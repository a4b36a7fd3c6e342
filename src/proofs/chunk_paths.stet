// Why a path is followed to the chunk that it names, and a chunk's own path leads back to it.
part of chunk_paths

// The positions, before `end`, of the chunks that are at this depth and have this tag.
spec fn at_depth(tree: [Chunk], depth: Int, tag: Tag, end: Size) -> List<Size> {
  decreases end
  claim every at in result { at < tree.size }

  if end == 0 { return [] }
  at = end - 1
  earlier = at_depth(tree, depth, tag, at)
  if at < tree.size and tree[at].depth == depth and tree[at].tag == tag {
    earlier + [at]
  } else {
    earlier
  }
}

spec fn are_parents(parents: [Size?], tree: [Chunk]) -> Bool {
  parents.size == tree.size and every at in 0..tree.size {
    every group: Size { (parents[at] == group) == is_parent(tree, group, at) }
  }
}

proof fn parents_match_children(tree: [Chunk], parents: [Size?], group: Size?, at: Size) {
  require is_nested(tree), are_parents(parents, tree), 0 <= at < tree.size
  claim (parents[at] == group) == is_child(tree, group, at)

  prove tree[0].depth == 0

  if tree[at].depth > 0 {
    parent = Size(chunks.parent_from(tree, 0, at))
    prove parents[at] == parent
  }
}

proof fn candidates_hold_the_children(
  tree: [Chunk],
  parents: [Size?],
  group: Size?,
  depth: Int,
  tag: Tag,
  end: Size,
) {
  require is_nested(tree), are_parents(parents, tree), 0 <= end <= tree.size
  require if group is some(parent) {
    parent < tree.size and tree[parent].depth == depth - 1
  } else {
    depth == 0
  }

  claim at_depth(tree, depth, tag, end).filter(at => parents[at] == group)
    == children_tagged(tree, group, tag, end)

  if end > 0 {
    candidates_hold_the_children(tree, parents, group, depth, tag, end - 1)
    parents_match_children(tree, parents, group, end - 1)
  }
}

// A path names nothing if the start of it doesn't.
proof fn no_way_on(segments: [Segment], count: Int, tree: [Chunk]) {
  require 1 <= count <= segments.size, follow(segments[..count], tree) is none
  claim follow(segments, tree) is none

  if count < segments.size { no_way_on(segments[..segments.size - 1], count, tree) }
}

// Whether a segment leads from `group` to the chunk at `at`.
spec fn is_last_segment(segment: Segment, tree: [Chunk], group: Size?, at: Int) -> Bool {
  0 <= at < tree.size
    and segment.tag == tree[at].tag
    and child_named(segment, tree, group) is some(found)
    and found == at
}

proof fn is_listed_in_order(tree: [Chunk], group: Size?, at: Size, end: Size) {
  require is_child(tree, group, at), at < end
  claim children_tagged(tree, group, tree[at].tag, end)
      .get(children_tagged(tree, group, tree[at].tag, at).size)
    == at

  if at + 1 < end { is_listed_in_order(tree, group, at, end - 1) }
}

spec fn segments_to(names: Names, chunk: Size?) -> List<Segment> {
  decreases if chunk is some(at) { at + 1 } else { 0 }

  at = chunk else return []
  if at >= names.segments.size { return [] }
  segments_to(names, names.parents[at]) + [names.segments[at]]
}

proof fn segments_lead_back(names: Names, at: Size) {
  require at < names.segments.size
  decreases at
  claim follow(segments_to(names, at), names.tree) == at

  if names.parents[at] is some(group) { segments_lead_back(names, group) }
}
