// A tree of chunks is kept as a flat list in file order, in which each chunk has its depth. A
// group's descendants are the deeper chunks that come right after it. So nothing recurses, and
// chunks can nest to any depth.
part proofs/chunks

pub const tag_characters = ascii_set_where(c => c is 'A'..='Z' | 'a'..='z' | '0'..='9' | '_')

pub data Tag { bytes: [u8; 4] } where bytes.all(byte => tag_characters.has(byte))

pub fn Tag.from_bytes(bytes: [u8]) -> Tag? {
  claim if result is some(tag) { tag.bytes[..] == bytes }

  [a, b, c, d] = bytes else return none
  if bytes.all(byte => tag_characters.has(byte)) { Tag { bytes: [a, b, c, d] } } else { none }
}

pub Tag is Shown {
  fn text(self) -> Text { @bytes.utf8_lossy() }
}

pub fn join_tags(tags: [Tag]) -> Text { tags.map(tag => "{tag}").join(",") }

pub type Body = group | bytes(List<u8>)

pub data Chunk {
  tag: Tag,
  depth: Size,  // the number of groups around it
  is_required: Bool,
  depends_on: List<Tag>,
  body: Body,
}

// An item of a flat tree: a chunk, or something that stands for one. Walking in and out of groups
// only takes each item's depth, which this calls its level.
pub trait Nested { level(self) -> Size }

pub Chunk is Nested {
  fn level(self) -> Size { @depth }
}

// Returns the greatest depth that a chunk which comes right after these may have.
pub fn deepest_after(chunks: [Chunk]) -> Int {
  last = chunks.last() else return 0
  if last.body is :group { last.depth + 1 } else { last.depth }
}

// The first chunk is at the top level, and the depth only grows by one, and only after a group.
pub spec fn is_nested(chunks: [Chunk]) -> Bool {
  every at in 0..chunks.size { chunks[at].depth <= depth_limit(chunks, at) }
}

// The greatest depth that a chunk may have, if it's put just before position `at`.
pub spec fn depth_limit(chunks: [Chunk], at: Int) -> Int {
  if not (0 < at <= chunks.size) { return 0 }
  chunks[at - 1].depth + Int(chunks[at - 1].body is :group)
}

pub fn is_tree(chunks: [Chunk]) -> Bool {
  claim result == is_nested(chunks)

  every at in 0..chunks.size { chunks[at].depth <= deepest_after(chunks[..at]) }
}

// The number of chunks that a group at `depth` holds, if `rest` comes after it.
pub spec fn held_count(rest: [Chunk], depth: Int) -> Int {
  claim 0 <= result <= rest.size and every at in 0..result { rest[at].depth > depth }
  claim result == rest.size or rest[result].depth <= depth

  if rest.size == 0 or rest[0].depth <= depth { 0 } else { 1 + held_count(rest[1..], depth) }
}

// The position just past the chunk at `at` and all that's inside it.
pub spec fn subtree_end(chunks: [Chunk], at: Int) -> Int {
  require 0 <= at < chunks.size
  claim at < result <= chunks.size
    and every inner in at + 1..result { chunks[inner].depth > chunks[at].depth }
  claim result == chunks.size or chunks[result].depth <= chunks[at].depth

  at + 1 + held_count(chunks[at + 1..], chunks[at].depth)
}

// Returns the position just past the item at `at` and all that's inside it.
pub fn end_of<T: Nested>(items: [T], at: Size) -> Size {
  require at < items.size
  claim at < result <= items.size
    and every inner in at + 1..result { items[inner].level() > items[at].level() }
  claim result == items.size or items[result].level() <= items[at].level()

  var end = at + 1
  while end < items.size and items[end].level() > items[at].level() { end += 1 }
  end
}

// Whether a tree has each of these chunks, at whatever depth.
pub spec fn has_each(tree: [Chunk], chunks: [Chunk]) -> Bool {
  every chunk in chunks {
    any kept in tree { kept == Chunk { ..chunk, depth: kept.depth } }
  }
}

// Each chunk that has this tag, in order, with all that's inside it. A chunk that depends on the
// tag can see these, and their `homes`.
pub spec fn tagged(chunks: [Chunk], tag: Tag) -> List<List<Chunk>> {
  claim (result.size > 0) == any chunk in chunks { chunk.tag == tag }

  if chunks.size == 0 { return [] }
  later = tagged(chunks[1..], tag)
  if chunks[0].tag == tag { [chunks[..subtree_end(chunks, 0)]] + later } else { later }
}

// The tags of the groups, from the outermost, around a chunk at `depth` that comes after `front`.
pub spec fn home_after(front: [Chunk], depth: Int) -> List<Tag> {
  last = front.last() else return []
  rest = front[..front.size - 1]
  if last.depth < depth {
    home_after(rest, last.depth) + [last.tag]
  } else {
    home_after(rest, depth)
  }
}

// For each chunk that has this tag, in order, the tags of the groups around it.
pub spec fn homes(chunks: [Chunk], tag: Tag) -> List<List<Tag>> {
  claim (result.size > 0) == any chunk in chunks { chunk.tag == tag }

  last = chunks.last() else return []
  rest = chunks[..chunks.size - 1]
  if last.tag == tag { homes(rest, tag) + [home_after(rest, last.depth)] } else { homes(rest, tag) }
}

// A chunk's parent is the nearest one before it that's less deep.
pub spec fn is_parent(chunks: [Chunk], parent: Int, child: Int) -> Bool {
  0 <= parent < child < chunks.size
    and chunks[parent].depth < chunks[child].depth
    and every between in parent + 1..child { chunks[between].depth >= chunks[child].depth }
}

// Returns the position of the group that holds each chunk, or none for one at the top level.
pub fn parents_of(chunks: [Chunk]) -> List<Size?> {
  claim result.size == chunks.size
  claim every at in 0..chunks.size {
    every group: Size { (result[at] == group) == is_parent(chunks, group, at) }
  }

  var parents = List<Size?>()
  for at, chunk in chunks {
    invariant parents.size == at

    var parent = Size.of(at - 1)
    while parent is some(earlier) and chunks[earlier].depth >= chunk.depth {
      invariant if parent is some(candidate) { candidate < at }
      invariant every passed in 0..at {
        (parent is some(candidate) and passed <= candidate) or chunks[passed].depth >= chunk.depth
      }

      parent = parents[earlier]
    }

    parents.push(parent)
  }

  parents
}
