// The file format. All numbers are big-endian.
//
//   file:  signature (8 bytes), length (8), chunks
//   chunk: tag (4), flags (1), number of dependencies (4), their tags (4 each), length (8), contents
//
// A length counts the bytes of what follows it: a chunk's own bytes, or the chunks in a group or in
// the file. A tree has only one encoding, and the reader accepts no other.
import cursor { Cursor }
import ./chunks { Body, Chunk, Tag, is_tree }

const signature: [u8; 8] = [0x89, 'C', 'H', 'N', 'K', '1', '\r', '\n']
const required_flag: u8 = 1
const group_flag: u8 = 2

pub table Damage | message: Str {
  no_signature   | "this isn't a chunk file"
  cut_short      | "the file is cut short"
  extra_bytes    | "there are bytes after the last chunk"
  bad_tag        | "a tag isn't four letters, digits or underscores"
  unknown_flags  | "a chunk has unknown flags"
  overrun        | "a chunk runs past the end of what holds it"
}

pub data Damaged { offset: Int, damage: Damage }

fn flags_of(chunk: Chunk) -> u8 {
  (if chunk.is_required { required_flag } else { 0 })
    + (if chunk.body is :group { group_flag } else { 0 })
}

fn own_bytes(chunk: Chunk) -> [u8] {
  match chunk.body {
    :group => []
    :bytes(bytes) => bytes
  }
}

// Returns how many bytes of the file a chunk takes, without the chunks inside it.
fn own_size(chunk: Chunk) -> Int { 17 + 4 * chunk.depends_on.size + own_bytes(chunk).size }

// Returns the length that the file gives for each chunk.
pub fn lengths(chunks: [Chunk]) -> List<Int> {
  var found = List.filled(chunks.size, 0)

  // Going backward, `passed` counts bytes from the end of the file, and `ends[depth]` is what it
  // was at the end of the group that we're in at that depth.
  var passed = 0, ends = List<Int>()
  for at, chunk in reverse chunks {
    inside = if ends.get(chunk.depth) is some(end) { passed - end } else { 0 }
    found[at] = own_bytes(chunk).size + inside
    ends.truncate(chunk.depth)
    ends.grow_to(chunk.depth, passed)
    passed += own_size(chunk)
  }

  found
}

fn put_chunk(edit out: List<u8>, chunk: Chunk, length: Int) {
  out.extend(chunk.tag.bytes)
  out.push(flags_of(chunk))
  out.put_be32(u32(chunk.depends_on.size))
  for tag in chunk.depends_on { out.extend(tag.bytes) }
  out.put_be64(u64(length))
  out.extend(own_bytes(chunk))
}

pub fn encode(chunks: [Chunk]) -> List<u8> {
  require is_tree(chunks)

  var out = List<u8>()
  out.extend(signature)
  out.put_be64(u64(chunks.sum(own_size)))
  for at, length in lengths(chunks) { put_chunk(edit out, chunks[at], length) }
  out
}

fn read_tag(edit input: Cursor) -> Tag {
  offset = input.position()
  Tag.from_bytes(input.bytes(4)) else fail Damaged { offset, damage: :bad_tag }
}

fn read_dependencies(edit input: Cursor) -> List<Tag> {
  count = Int(input.be32())
  var tags = List<Tag>()
  for _ in 0..count { tags.push(read_tag(edit input)) }
  tags
}

// Reads a chunk, but not the chunks inside it, and returns it with its length. The last `reserved`
// bytes of the input are outside the group that holds it.
fn read_chunk(edit input: Cursor, depth: Size, reserved: Size) -> (Chunk, Size) {
  offset = input.position()
  tag = read_tag(edit input)
  flags = input.u8()
  if flags > required_flag + group_flag { fail Damaged { offset, damage: :unknown_flags } }

  depends_on = read_dependencies(edit input)
  declared = input.be64()
  if i128(declared) > input.remaining() - reserved { fail Damaged { offset, damage: :overrun } }

  length = Size(declared)
  body: Body = if flags & group_flag != 0 { :group } else { :bytes(input.bytes(length)) }
  (Chunk { tag, depth, is_required: flags & required_flag != 0, depends_on, body }, length)
}

fn read_chunks(edit input: Cursor) -> List<Chunk> {
  // For each group that's open, `ends` has how many bytes of the file come after it.
  var chunks = List<Chunk>(), ends = List<Size>()
  while not input.is_at_end() {
    if ends.last() == input.remaining() {
      _ = ends.pop()
      continue
    }

    (chunk, length) = read_chunk(edit input, ends.size, ends.last() else 0)
    if chunk.body is :group { ends.push(input.remaining() - length) }
    chunks.push(chunk)
  }

  chunks
}

// The file has a length of its own, so that one that's cut between two chunks is noticed.
fn read_file_header(edit input: Cursor) {
  if not input.rest.starts_with(signature) { fail Damaged { offset: 0, damage: :no_signature } }
  _ = input.bytes(signature.size)

  length = input.be64()
  if length > u64(input.remaining()) {
    fail Damaged { offset: input.position() + input.remaining(), damage: :cut_short }
  }

  if length < u64(input.remaining()) {
    fail Damaged { offset: input.position() + Int(length), damage: :extra_bytes }
  }
}

pub fn decode(file: [u8]) -> List<Chunk> {
  var input = cursor.new(file)
  {
    read_file_header(edit input)
    read_chunks(edit input)
  } catch cursor.Error(_) {
    fail Damaged { offset: file.size, damage: :cut_short }
  }
}
