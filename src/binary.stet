// The file format. All numbers are big-endian.
//
//   file:  signature (8 bytes), length (8), chunks
//   chunk: tag (4), flags (1), number of dependencies (4), their tags (4 each), length (8), contents
//
// A length counts the bytes of what follows it: a chunk's own bytes, or the chunks in a group or in
// the file. A tree has only one encoding, and the reader accepts no other.
part proofs/binary, proofs/reading_back

import cursor { Cursor }
import ./chunks { Body, Chunk, Tag, deepest_after, is_nested, is_tree }

const signature: [u8; 8] = [0x89, 'C', 'H', 'N', 'K', '1', '\r', '\n']
const required_flag: u8 = 1
const group_flag: u8 = 2

pub table Damage | message: Str {
  no_signature   | "this isn't a chunk file"
  cut_short      | "the file is cut short"
  extra_bytes    | "there are bytes after the last chunk"
  bad_tag        | "a tag isn't four letters, digits or underscores"
  unknown_flags  | "a chunk has unknown flags"
  overrun        | "a chunk runs past the end of what holds it"
}

pub data Damaged { offset: Int, damage: Damage }

// A file that's saved without edits is identical, byte for byte.
pub proof fn saves_unchanged(file: [u8]) {
  claim if decode(file) returns tree {
    if encode(tree) returns saved { saved == file }
  }
}

// Every file that's written is accepted, and reads back as the tree that it was written from.
pub proof fn reads_back(tree: List<Chunk>) {
  require is_tree(tree)
  claim if encode(tree) returns file { decode(file) == tree }
}

// ## The format, for proofs

// Whether a chunk's number of dependencies fits in its four bytes.
spec fn is_writable(chunk: Chunk) -> Bool { chunk.depends_on.size < 1 << 32 }

spec fn is_writable_tree(tree: [Chunk]) -> Bool {
  is_nested(tree) and every chunk in tree { is_writable(chunk) }
}

spec fn payload(chunk: Chunk) -> List<u8> {
  if chunk.body is :bytes(bytes) { bytes } else { [] }
}

spec fn tags_bytes(tags: [Tag]) -> List<u8> {
  claim result.size == 4 * tags.size

  last = tags.last() else return []
  tags_bytes(tags[..tags.size - 1]) + last.bytes[..]
}

spec fn chunk_size(chunk: Chunk) -> Int { 17 + 4 * chunk.depends_on.size + payload(chunk).size }

spec fn chunk_bytes(chunk: Chunk, length: Int) -> List<u8> {
  require length >= 0
  claim result.size == chunk_size(chunk)

  chunk.tag.bytes[..]
    + [flags_of(chunk)]
    + big_endian_bytes(chunk.depends_on.size, 4)
    + tags_bytes(chunk.depends_on)
    + big_endian_bytes(length, 8)
    + payload(chunk)
}

// The size of the chunks that a group at `depth` holds, if `rest` comes after it.
spec fn held_size(rest: [Chunk], depth: Int) -> Int {
  claim result >= 0

  if rest.size == 0 or rest[0].depth <= depth { return 0 }
  chunk_size(rest[0]) + held_size(rest[1..], depth)
}

spec fn tree_bytes(tree: [Chunk]) -> List<u8> {
  claim result.size == tree.sum(chunk_size)

  if tree.size == 0 { return [] }
  length = payload(tree[0]).size + held_size(tree[1..], tree[0].depth)
  chunk_bytes(tree[0], length) + tree_bytes(tree[1..])
}

spec fn file_bytes(tree: [Chunk]) -> List<u8> {
  signature[..] + big_endian_bytes(tree_bytes(tree).size, 8) + tree_bytes(tree)
}

// ## Writing

fn flags_of(chunk: Chunk) -> u8 {
  (if chunk.is_required { required_flag } else { 0 })
    + (if chunk.body is :group { group_flag } else { 0 })
}

fn own_bytes(chunk: Chunk) -> [u8] {
  match chunk.body {
    :group => []
    :bytes(bytes) => bytes
  }
}

// Returns how many bytes of the file a chunk takes, without the chunks inside it.
fn own_size(chunk: Chunk) -> Int { 17 + 4 * chunk.depends_on.size + own_bytes(chunk).size }

// Returns the length that the file gives for each chunk.
pub fn lengths(chunks: [Chunk]) -> List<Int> {
  claim result.size == chunks.size
  claim every at, chunk in chunks {
    result[at] == payload(chunk).size + held_size(chunks[at + 1..], chunk.depth)
  }

  var found = List.filled(chunks.size, 0)

  // Going backward, `passed` counts bytes from the end of the file, and `ends[depth]` is what it
  // was at the end of the group that we're in at that depth.
  var passed = 0, ends = List<Int>()
  for at, chunk in reverse chunks {
    invariant every depth: Size {
      held_size(chunks[at..], depth) == if depth < ends.size { passed - ends[depth] } else { 0 }
    }

    inside = if ends.get(chunk.depth) is some(end) { passed - end } else { 0 }
    found[at] = own_bytes(chunk).size + inside
    ends.truncate(chunk.depth)
    ends.grow_to(chunk.depth, passed)
    passed += own_size(chunk)
  }

  found
}

fn put_dependencies(edit out: List<u8>, tags: [Tag]) {
  claim out == old out + big_endian_bytes(tags.size, 4) + tags_bytes(tags)
  claim tags.size < 1 << 32

  out.put_be32(u32(tags.size))
  for tag in tags { out.extend(tag.bytes) }
}

fn put_chunk(edit out: List<u8>, chunk: Chunk, length: Int) {
  require length >= 0
  claim is_writable(chunk) and out == old out + chunk_bytes(chunk, length)

  out.extend(chunk.tag.bytes)
  out.push(flags_of(chunk))
  put_dependencies(edit out, chunk.depends_on)
  out.put_be64(u64(length))
  out.extend(own_bytes(chunk))
}

pub fn encode(chunks: [Chunk]) -> List<u8> {
  require is_tree(chunks)
  proved require is_nested(chunks)
  claim is_writable_tree(chunks) and result == file_bytes(chunks)

  var out = List<u8>()
  out.extend(signature)
  out.put_be64(u64(chunks.sum(own_size)))
  for at, length in lengths(chunks) {
    invariant out + tree_bytes(chunks[at..]) == file_bytes(chunks)
    invariant every done in 0..at { is_writable(chunks[done]) }

    put_chunk(edit out, chunks[at], length)
  }

  out
}

// ## Reading

fn read_tag(edit input: Cursor) -> Tag {
  claim if succeeds { old input.rest == result.bytes[..] + input.rest }
  claim every tag: Tag {
    if (old input.rest).starts_with(tag.bytes) { succeeds and result == tag }
  }

  offset = input.position()
  Tag.from_bytes(input.bytes(4)) else fail Damaged { offset, damage: :bad_tag }
}

fn read_dependencies(edit input: Cursor) -> List<Tag> {
  claim if succeeds {
    old input.rest == big_endian_bytes(result.size, 4) + tags_bytes(result) + input.rest
  }

  claim every tags: List<Tag> {
    if starts_with_dependencies(old input.rest, tags) { succeeds and result == tags }
  }

  count = Int(input.be32())
  var tags = List<Tag>()
  for at in 0..count {
    invariant old input.rest == big_endian_bytes(count, 4) + tags_bytes(tags) + input.rest
    invariant every written: List<Tag> {
      if starts_with_dependencies(old input.rest, written) {
        count == written.size and tags == written[..at]
      }
    }

    prove every written: List<Tag> {
      if starts_with_dependencies(old input.rest, written) {
        input.rest.starts_with(written[at].bytes)
      }
    } by {
      tag_in_bytes(written, at)
    }

    tags.push(read_tag(edit input))
  }

  tags
}

// Reads a chunk, but not the chunks inside it, and returns it with its length. The last `reserved`
// bytes of the input are outside the group that holds it.
fn read_chunk(edit input: Cursor, depth: Size, reserved: Size) -> (Chunk, Size) {
  claim if succeeds {
    old input.rest == chunk_bytes(result.0, result.1) + input.rest
  }

  claim if succeeds {
    result.0.body is :group or result.1 == payload(result.0).size
  }

  claim if succeeds {
    result.1 - payload(result.0).size <= input.rest.size - reserved
  }

  claim every chunk: Chunk {
    every length: Size {
      if chunk.depth == depth and starts_with_chunk(old input.rest, chunk, length, reserved) {
        succeeds and result.0 == chunk and result.1 == length
      }
    }
  }

  offset = input.position()
  tag = read_tag(edit input)
  flags = input.u8()
  if flags > required_flag + group_flag { fail Damaged { offset, damage: :unknown_flags } }

  depends_on = read_dependencies(edit input)
  declared = input.be64()
  if i128(declared) > input.remaining() - reserved { fail Damaged { offset, damage: :overrun } }

  length = Size(declared)
  body: Body = if flags & group_flag != 0 { :group } else { :bytes(input.bytes(length)) }
  (Chunk { tag, depth, is_required: flags & required_flag != 0, depends_on, body }, length)
}

fn read_chunks(edit input: Cursor) -> List<Chunk> {
  claim if succeeds { is_tree(result) and old input.rest == tree_bytes(result) }
  claim every tree: List<Chunk> {
    if encodes(old input.rest, tree) { succeeds and result == tree }
  }

  // For each group that's open, `ends` has how many bytes of the file come after it.
  var chunks = List<Chunk>(), ends = List<Size>()
  spec var done: List<u8> = []
  while not input.is_at_end() {
    decreases (input.rest.size, ends.size)
    invariant is_tree(chunks) and ends.size <= deepest_after(chunks)
    invariant every end in ends { end <= input.rest.size }
    invariant every j in 0..ends.size {
      every i in 0..j { ends[i] <= ends[j] }
    }

    invariant old input.rest == done + input.rest
    invariant accounts_for(done, chunks, ends, input.rest.size)
    invariant every tree: List<Chunk> {
      if encodes(old input.rest, tree) { is_partway(tree, chunks, ends, input.rest) }
    }

    if ends.last() == input.remaining() {
      prove every tree: List<Chunk> {
        if encodes(old input.rest, tree) {
          is_partway(tree, chunks, ends[..ends.size - 1], input.rest)
        }
      } by {
        closing_a_group(tree, chunks, ends, input.rest)
      }

      _ = ends.pop()
      continue
    }

    spec left = input.rest.size
    spec outer = ends
    spec unread = input.rest
    prove every tree: List<Chunk> {
      if encodes(old input.rest, tree) {
        chunks.size < tree.size
          and tree[chunks.size].depth == ends.size
          and length_at(tree, chunks.size) <= unread.size
          and starts_with_chunk(
            unread,
            tree[chunks.size],
            length_at(tree, chunks.size),
            ends.last() else 0,
          )
      }
    } by {
      next_chunk_is_there(tree, chunks, ends, unread)
    }

    (chunk, length) = read_chunk(edit input, ends.size, ends.last() else 0)
    if chunk.body is :group { ends.push(input.remaining() - length) }
    proof adding_a_chunk(done, chunks, outer, left, chunk, length, ends)
    prove every tree: List<Chunk> {
      if encodes(old input.rest, tree) { is_partway(tree, chunks + [chunk], ends, input.rest) }
    } by {
      passing_a_chunk(tree, chunks, outer, unread, chunk, length, ends, input.rest)
    }

    spec done += chunk_bytes(chunk, length)
    chunks.push(chunk)
  }

  proof reaching_the_end(done, chunks, ends)
  chunks
}

// The file has a length of its own, so that one that's cut between two chunks is noticed.
fn read_file_header(edit input: Cursor) {
  claim if succeeds {
    old input.rest == signature[..] + big_endian_bytes(input.rest.size, 8) + input.rest
  }

  claim if old input.rest.size >= 16
      and (old input.rest).starts_with(
        signature[..] + big_endian_bytes(old input.rest.size - 16, 8)
      ) {
    succeeds
  }

  if not input.rest.starts_with(signature) { fail Damaged { offset: 0, damage: :no_signature } }
  _ = input.bytes(signature.size)

  length = input.be64()
  if length > u64(input.remaining()) {
    fail Damaged { offset: input.position() + input.remaining(), damage: :cut_short }
  }

  if length < u64(input.remaining()) {
    fail Damaged { offset: input.position() + Int(length), damage: :extra_bytes }
  }
}

pub fn decode(file: [u8]) -> List<Chunk> {
  claim never panics
  claim terminates
  claim if succeeds { is_tree(result) and file_bytes(result) == file }
  claim every tree: List<Chunk> {
    if is_writable_tree(tree) and file == file_bytes(tree) { succeeds and result == tree }
  }

  var input = cursor.new(file)
  {
    read_file_header(edit input)
    read_chunks(edit input)
  } catch cursor.Error(_) {
    fail Damaged { offset: file.size, damage: :cut_short }
  }
}
