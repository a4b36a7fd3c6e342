// Facts about how chunks nest.
part of chunks

// The parent of `child`, given a chunk at `start` that's less deep. The parent is no earlier.
pub spec fn parent_from(chunks: [Chunk], start: Int, child: Int) -> Int {
  require 0 <= start < child < chunks.size, chunks[start].depth < chunks[child].depth
  claim start <= result and is_parent(chunks, result, child)

  start + (chunks[start..child].find_last_where(chunk => chunk.depth < chunks[child].depth) else 0)
}
