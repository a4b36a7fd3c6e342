// Why swapping one run of chunks for another leaves every other chunk in groups with the same tags.
part of edits

// The tags of the groups around the chunk at `at`.
spec fn home_of(chunks: [Chunk], at: Int) -> List<Tag> {
  if 0 <= at < chunks.size { home_after(chunks[..at], chunks[at].depth) } else { [] }
}

// The same, for a chunk that's directly inside `group`, or at the top level if that's none.
spec fn home_inside(chunks: [Chunk], group: Size?) -> List<Tag> {
  if group is some(at) and at < chunks.size { home_of(chunks, at) + [chunks[at].tag] } else { [] }
}

// The homes of the chunks that have this tag, if they come after `front`.
spec fn homes_after(front: [Chunk], chunks: [Chunk], tag: Tag) -> List<List<Tag>> {
  last = chunks.last() else return []
  rest = chunks[..chunks.size - 1]
  earlier = homes_after(front, rest, tag)
  if last.tag == tag { earlier + [home_after(front + rest, last.depth)] } else { earlier }
}

proof fn homes_split(front: [Chunk], back: [Chunk], tag: Tag) {
  claim homes(front + back, tag) == homes(front, tag) + homes_after(front, back, tag)

  if back.size > 0 { homes_split(front, back[..back.size - 1], tag) }
}

proof fn home_skips_deeper_chunks(front: [Chunk], deeper: [Chunk], depth: Int) {
  require every chunk in deeper { chunk.depth >= depth }
  claim home_after(front + deeper, depth) == home_after(front, depth)

  if deeper.size > 0 {
    home_skips_deeper_chunks(front, deeper[..deeper.size - 1], depth)
  }
}

proof fn home_skips_a_run(front: [Chunk], run: [Chunk], back: [Chunk], depth: Int, inner: Int) {
  require is_run(run, depth), starts_by(back, depth), back.size > 0 or inner <= depth
  decreases back.size
  claim home_after(front + run + back, inner) == home_after(front + back, inner)

  if back.last() is some(last) {
    home_skips_a_run(front, run, back[..back.size - 1], depth, min(inner, last.depth))
  } else {
    home_skips_deeper_chunks(front, run, inner)
  }
}

proof fn homes_skip_a_run(front: [Chunk], run: [Chunk], back: [Chunk], depth: Int, tag: Tag) {
  require is_run(run, depth), starts_by(back, depth)
  decreases back.size
  claim homes_after(front + run, back, tag) == homes_after(front, back, tag)

  if back.last() is some(last) {
    homes_skip_a_run(front, run, back[..back.size - 1], depth, tag)
    home_skips_a_run(front, run, back[..back.size - 1], depth, last.depth)
  }
}

// A chunk in a run is inside the groups around the run, and then those that are in it.
proof fn home_in_a_run(front: [Chunk], run: [Chunk], depth: Int, inner: Int) {
  require is_run(run, depth), inner >= depth, run.size > 0 or inner == depth
  decreases run.size
  claim home_after(front + run, inner) == home_after(front, depth) + home_after(run, inner)

  if run.last() is some(last) {
    home_in_a_run(front, run[..run.size - 1], depth, min(inner, last.depth))
  }
}

proof fn homes_in_a_run(front: [Chunk], run: [Chunk], depth: Int, tag: Tag) {
  require is_run(run, depth)
  decreases run.size
  claim homes_after(front, run, tag).size == homes(run, tag).size
  claim every n, home in homes(run, tag) {
    homes_after(front, run, tag)[n] == home_after(front, depth) + home
  }

  if run.last() is some(last) {
    homes_in_a_run(front, run[..run.size - 1], depth, tag)
    home_in_a_run(front, run[..run.size - 1], depth, last.depth)
  }
}

proof fn what_a_swap_regroups(
  front: [Chunk],
  was: [Chunk],
  now: [Chunk],
  back: [Chunk],
  depth: Int,
  tag: Tag,
) {
  require is_run(was, depth), is_run(now, depth), starts_by(back, depth)
  claim (homes(front + was + back, tag) == homes(front + now + back, tag))
    == (homes(was, tag) == homes(now, tag))

  (before, after) = (homes(front, tag), homes_after(front, back, tag))
  (in_was, in_now) = (homes_after(front, was, tag), homes_after(front, now, tag))
  prove homes(front + was + back, tag) == before + in_was + after by {
    homes_split(front + was, back, tag)
    homes_skip_a_run(front, was, back, depth, tag)
  }

  // The same steps give this.
  prove homes(front + now + back, tag) == before + in_now + after

  prove (in_was == in_now) == (homes(was, tag) == homes(now, tag)) by {
    homes_in_a_run(front, was, depth, tag)
    homes_in_a_run(front, now, depth, tag)
  }
}

proof fn parents_lead_home(side: Side, at: Size) {
  require at < side.chunks.size
  claim home_of(side.chunks, at) == home_inside(side.chunks, side.parents[at])

  chunks = side.chunks
  start = if side.parents[at] is some(parent) { parent + 1 } else { 0 }
  prove every between in start..at { chunks[between].depth >= chunks[at].depth } by {
    if chunks[between].depth < chunks[at].depth {
      prove side.parents[at] == Size(parent_from(chunks, between, at))
    }
  }

  home_skips_deeper_chunks(chunks[..start], chunks[start..at], chunks[at].depth)
}

proof fn positions_lead_to_homes(chunks: [Chunk], tag: Tag, start: Int) {
  require 0 <= start <= chunks.size <= 1 << 56
  decreases chunks.size - start
  claim homes(chunks, tag)
    == homes(chunks[..start], tag)
      + positions_from(chunks, tag, start).map(at => home_of(chunks, at))

  if start < chunks.size { positions_lead_to_homes(chunks, tag, start + 1) }
}
