// Builds trees from generated values. There are few tags, so that chunks often depend on each
// other.
import ./chunk_paths { ChunkPath }
import ./chunks { Body, Chunk, Tag }

pub table Name | text: Str {
  a            | "AAAA"
  b            | "BBBB"
  c            | "CCCC"
  d            | "DDDD"
  e            | "EEEE"
}

pub fn tag(text: Str) -> Tag { Tag.from_bytes(text) else panic("a test has an invalid tag") }

pub fn path(text: Str) -> ChunkPath {
  ChunkPath.read(text) else panic("a test has an invalid path")
}

type Closed = Int where 0 <= it <= 2

// `closes` is how many groups end just before this chunk.
pub data Seed { name: Name, closes: Closed, is_required: Bool, depends_on: List<Name>, body: Body }

pub fn grow(seeds: [Seed]) -> List<Chunk> {
  var tree = List<Chunk>(), depth = 0
  for seed in seeds {
    depth = max(depth - seed.closes, 0)
    tree.push(Chunk {
      tag: tag(seed.name.text),
      depth,
      is_required: seed.is_required,
      depends_on: seed.depends_on.map(name => tag(name.text)),
      body: seed.body,
    })

    if seed.body is :group { depth += 1 }
  }

  tree
}
