// Finds the tags whose chunks differ between two trees. There are two ways, which give the same
// answer at different costs.
// - `compare_directly` is for a single replacement. It copies no chunk, but may read one again for
//   each new group around it. The new chunks come from an outline, which can't be very deep.
// - `compare_by_numbers` is for a script's whole file, which may be of any depth. Its time doesn't
//   depend on the depth, but it needs memory for a copy of each chunk.
part of edits

fn compare_directly(was: [Chunk], now: [Chunk]) -> List<Tag> {
  claim every tag: Tag { result.has(tag) == differs(was, now, tag) }

  Comparison.direct(Side(was), Side(now)).differing_tags()
}

pub fn compare_by_numbers(was: [Chunk], now: [Chunk]) -> List<Tag> {
  proved require is_nested(was) and is_nested(now)
  claim every tag: Tag { result.has(tag) == differs(was, now, tag) }

  Comparison.by_numbers(Numbering(was, now)).differing_tags()
}

// ## What both ways share

// Two trees, made ready to be compared in one of those ways.
type Comparison = direct(was: Side, now: Side) | by_numbers(Numbering)

fn Comparison.trees(self) -> ([Chunk], [Chunk]) {
  match self {
    :direct(was, now) => (was.chunks, now.chunks)
    :by_numbers(numbering) => (numbering.was.side.chunks, numbering.now.side.chunks)
  }
}

// Returns each tag whose chunks, taken in order, aren't the same in both trees.
fn Comparison.differing_tags(self) -> List<Tag> {
  claim every tag: Tag { result.has(tag) == differs(@trees().0, @trees().1, tag) } by {
    unchanged_chunks_dont_differ(@trees().0, @trees().1, tag)
  }

  (was, now) = @trees()
  (in_was, in_now) = (positions_by_tag(was), positions_by_tag(now))
  Set.of(in_was.keys() + in_now.keys()).keys().filter(tag => {
    first = in_was.get(tag) else return true
    second = in_now.get(tag) else return true
    not @are_all_unchanged(first, second)
  })
}

fn Comparison.are_all_unchanged(self, in_was: [Size], in_now: [Size]) -> Bool {
  claim result == are_all_unchanged(@trees().0, in_was, @trees().1, in_now)

  in_was.size == in_now.size and every n in 0..in_was.size { @is_unchanged(in_was[n], in_now[n]) }
}

fn Comparison.is_unchanged(self, left: Size, right: Size) -> Bool {
  require left < @trees().0.size and right < @trees().1.size
  claim result == is_unchanged(@trees().0, left, @trees().1, right)

  match self {
    :direct(was, now) => have_same_home(was, left, now, right)
      and is_subtree_at(was.chunks, left, subtree(now.chunks, right))
    :by_numbers(numbering) => numbering.is_unchanged(left, right)
  }
}

fn positions_by_tag(chunks: [Chunk]) -> Map<Tag, List<Size>> {
  claim every tag: Tag {
    (result.get(tag) else []) == positions_from(chunks, tag, 0)
      and result.has(tag) == (positions_from(chunks, tag, 0).size > 0)
  }

  var positions = Map<Tag, List<Size>>()
  for at, chunk in chunks {
    invariant every tag: Tag {
      (positions.get(tag) else []) + positions_from(chunks, tag, at)
        == positions_from(chunks, tag, 0)
    }

    invariant every _, found in positions { found.size > 0 }

    positions.get_or_insert(chunk.tag, []).push(at)
  }

  positions
}

// One side of a comparison: the old chunks, or the new ones.
type Side { chunks: [Chunk], parents: List<Size?> }
  claim @parents.size == @chunks.size
  claim every at in 0..@chunks.size {
    every group: Size { (@parents[at] == group) == is_parent(@chunks, group, at) }
  }

fn Side.new(chunks: [Chunk]) -> Side {
  claim result.chunks == chunks

  Side { chunks, parents: parents_of(chunks) }
}

// ## Comparing two chunks directly

fn subtree(chunks: [Chunk], at: Size) -> [Chunk] { chunks[at..end_of(chunks, at)] }

// Whether `expected` is the chunk at `at` and all that's inside it. This reads no further than the
// size of `expected`, so a huge group isn't walked again for each small one that it's compared
// with.
fn is_subtree_at(chunks: [Chunk], at: Size, expected: [Chunk]) -> Bool {
  require at < chunks.size
  claim result == (chunks[at..subtree_end(chunks, at)] == expected)

  subtree(chunks[at..].first_items(expected.size + 1), 0) == expected
}

// Whether two chunks are inside groups with the same tags, in the same order. This takes a step for
// each level of the new chunk, for which its outline had at least a space.
fn have_same_home(was: Side, in_was: Size, now: Side, in_now: Size) -> Bool {
  require in_was < was.chunks.size and in_now < now.chunks.size
  spec is_same = home_of(was.chunks, in_was) == home_of(now.chunks, in_now)
  claim result == is_same

  // On each side, a chunk's home is its parent's home, and then its parent's tag.
  proof parents_lead_home(was, in_was)
  proof parents_lead_home(now, in_now)
  var left = was.parents[in_was], right = now.parents[in_now]
  while left is some(old_group) and right is some(new_group) {
    invariant if left is some(group) { group < was.chunks.size }
    invariant if right is some(group) { group < now.chunks.size }
    invariant is_same == (home_inside(was.chunks, left) == home_inside(now.chunks, right))
    decreases if left is some(group) { group + 1 } else { 0 }

    if was.chunks[old_group].tag != now.chunks[new_group].tag { return false }
    left = was.parents[old_group]
    right = now.parents[new_group]
  }

  left is none and right is none
}
