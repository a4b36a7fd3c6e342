// Why the reader gives back the tree that a file was written from.
part of binary

spec fn encodes(bytes: [u8], tree: [Chunk]) -> Bool {
  is_writable_tree(tree) and bytes == tree_bytes(tree)
}

spec fn starts_with_dependencies(bytes: [u8], tags: [Tag]) -> Bool {
  tags.size < 1 << 32 and bytes.starts_with(big_endian_bytes(tags.size, 4) + tags_bytes(tags))
}

// Whether a chunk comes next, and ends before the last `reserved` bytes.
spec fn starts_with_chunk(bytes: [u8], chunk: Chunk, length: Int, reserved: Int) -> Bool {
  is_writable(chunk)
    and length >= 0
    and (chunk.body is :group or length == payload(chunk).size)
    and bytes.starts_with(chunk_bytes(chunk, length))
    and chunk_size(chunk) + length - payload(chunk).size <= bytes.size - reserved
}

spec fn length_at(tree: [Chunk], at: Int) -> Int {
  require 0 <= at < tree.size

  payload(tree[at]).size + held_size(tree[at + 1..], tree[at].depth)
}

// Whether the reader has read the start of `tree`, and has exactly the rest of it to go.
spec fn is_partway(tree: [Chunk], chunks: [Chunk], ends: [Size], unread: [u8]) -> Bool {
  chunks.size <= tree.size
    and chunks == tree[..chunks.size]
    and unread == tree_bytes(tree[chunks.size..])
    and fills(tree[chunks.size..], ends, unread.size)
}

proof fn tag_in_bytes(tags: [Tag], at: Int) {
  require 0 <= at < tags.size
  claim tags_bytes(tags)[4 * at..4 * at + 4] == tags[at].bytes[..]

  if at < tags.size - 1 { tag_in_bytes(tags[..tags.size - 1], at) }
}

proof fn inner_groups_hold_less(rest: [Chunk], outer: Int, inner: Int) {
  require outer <= inner
  claim held_size(rest, inner) <= held_size(rest, outer) <= tree_bytes(rest).size

  if rest.size > 0 { inner_groups_hold_less(rest[1..], outer, inner) }
}

proof fn closing_a_group(tree: [Chunk], chunks: [Chunk], ends: [Size], unread: [u8]) {
  require is_partway(tree, chunks, ends, unread), ends.size > 0, ends[ends.size - 1] == unread.size
  claim is_partway(tree, chunks, ends[..ends.size - 1], unread)
}

proof fn next_chunk_is_there(tree: [Chunk], chunks: [Chunk], ends: [Size], unread: [u8]) {
  require is_writable_tree(tree), is_partway(tree, chunks, ends, unread), unread.size > 0
  require ends.size == 0 or ends[ends.size - 1] != unread.size
  claim chunks.size < tree.size and tree[chunks.size].depth == ends.size
  claim length_at(tree, chunks.size) <= unread.size
  claim starts_with_chunk(
    unread,
    tree[chunks.size],
    length_at(tree, chunks.size),
    ends.last() else 0,
  )

  inner_groups_hold_less(tree[chunks.size + 1..], ends.size - 1, ends.size)
}

proof fn passing_a_chunk(
  tree: [Chunk],
  chunks: [Chunk],
  outer: [Size],
  unread: [u8],
  chunk: Chunk,
  length: Int,
  ends: [Size],
  rest: [u8],
) {
  require is_writable_tree(tree), is_partway(tree, chunks, outer, unread), chunks.size < tree.size
  require chunk == tree[chunks.size],
    chunk.depth == outer.size,
    length == length_at(tree, chunks.size)
  require unread == chunk_bytes(chunk, length) + rest
  require if chunk.body is :group {
    ends.size == outer.size + 1
      and ends[..outer.size] == outer
      and ends[outer.size] == rest.size - length
  } else {
    ends == outer
  }

  claim is_partway(tree, chunks + [chunk], ends, rest)
}
