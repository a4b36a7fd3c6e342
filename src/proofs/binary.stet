// Why the reader's tree encodes to the bytes that it read. A group's length depends on chunks that
// haven't been read yet, so the reader's invariant is about every way that the file could go on.
part of binary

// Whether the chunks in `rest` would exactly fill the open groups, with `left` bytes to go.
spec fn fills(rest: [Chunk], ends: [Size], left: Int) -> Bool {
  (rest.size == 0 or rest[0].depth <= ends.size)
    and every depth in 0..ends.size { held_size(rest, depth) == left - ends[depth] }
}

// Unlike a plain List, this has no size limit, so a chunk can always be put in front of it.
spec data Rest { chunks: List<Chunk> }

// Whether `chunks` encode to `done`, however the open groups are filled.
spec fn accounts_for(done: [u8], chunks: [Chunk], ends: [Size], left: Int) -> Bool {
  every rest: Rest {
    if fills(rest.chunks, ends, left) {
      tree_bytes(chunks + rest.chunks) == done + tree_bytes(rest.chunks)
    }
  }
}

proof fn adding_a_chunk(
  done: [u8],
  chunks: [Chunk],
  outer: [Size],
  left: Int,
  chunk: Chunk,
  length: Int,
  ends: [Size],
) {
  require accounts_for(done, chunks, outer, left), chunk.depth == outer.size, length >= 0
  require if chunk.body is :group {
    ends.size == outer.size + 1
      and ends[..outer.size] == outer
      and ends[outer.size] == left - chunk_size(chunk) - length
  } else {
    ends == outer and length == payload(chunk).size
  }

  claim accounts_for(
    done + chunk_bytes(chunk, length),
    chunks + [chunk],
    ends,
    left - chunk_size(chunk),
  )

  prove every rest: Rest {
    if fills(rest.chunks, ends, left - chunk_size(chunk)) {
      tree_bytes(chunks + [chunk] + rest.chunks)
        == done + chunk_bytes(chunk, length) + tree_bytes(rest.chunks)
    }
  } by {
    one_more_in_front(chunk, rest.chunks)

    // This chunk and the rest are one of the ways that the file could have gone on.
    longer = Rest { chunks: [chunk] + rest.chunks }
    prove fills(longer.chunks, outer, left)
  }
}

proof fn one_more_in_front(chunk: Chunk, rest: [Chunk]) {
  claim tree_bytes([chunk] + rest)
    == chunk_bytes(chunk, payload(chunk).size + held_size(rest, chunk.depth)) + tree_bytes(rest)
  claim every depth in 0..chunk.depth {
    held_size([chunk] + rest, depth) == chunk_size(chunk) + held_size(rest, depth)
  }
}

proof fn reaching_the_end(done: [u8], chunks: [Chunk], ends: [Size]) {
  require accounts_for(done, chunks, ends, 0), every end in ends { end == 0 }
  claim tree_bytes(chunks) == done

  rest = Rest { chunks: [] }
  prove fills(rest.chunks, ends, 0)
}
