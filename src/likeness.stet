// Whether two chunks are the same, apart from their depth. Each move asks that of all the chunks
// that it shifts, so the answers are remembered, and no two chunks are compared twice.
part of workbench

// Chunks that have been found alike lead, through their twins, to the one with the lowest id.
data Likeness {
  twins: List<Size>,          // by id: a lower id whose chunk is alike, or else the id itself
  unlike: Set<(Size, Size)>,  // the ids of chunks that have been found to differ
}

// This is about the two chunks alone, and not what a group holds, which has entries of its own.
// `edits.is_unchanged` is the comparison that takes in a chunk's contents and its groups.
spec fn are_alike(original: [Chunk], added: [Chunk], first: Int, second: Int) -> Bool {
  0 <= first < original.size + added.size
    and 0 <= second < original.size + added.size
    and Chunk { ..chunk_with_id(original, added, first), depth: 0 }
      == Chunk { ..chunk_with_id(original, added, second), depth: 0 }
}

spec fn Likeness.is_true_of(self, original: [Chunk], added: [Chunk]) -> Bool {
  @twins.size == original.size + added.size
    and (every id, twin in @twins { twin <= id and are_alike(original, added, id, twin) })
    and every pair in @unlike {
      pair.0 < @twins.size
        and pair.1 < @twins.size
        and not are_alike(original, added, pair.0, pair.1)
    }
}

fn Likeness.new(count: Size) -> Likeness {
  Likeness { twins: List.filled_by(count, id => id), unlike: Set() }
}

fn Likeness.grow_by(edit self, count: Size) {
  first = @twins.size
  @twins.append(List.filled_by(count, n => first + n))
}

// This shortens the way for next time.
fn Likeness.lowest_twin(edit self, original: [Chunk], added: [Chunk], id: Size) -> Size {
  proved require @is_true_of(original, added) and id < @twins.size
  claim @is_true_of(original, added) and are_alike(original, added, id, result)

  var at = id
  while @twins[at] != at {
    @twins[at] = @twins[@twins[at]]
    at = @twins[at]
  }

  at
}

fn Likeness.compare(
  edit self,
  original: [Chunk],
  added: [Chunk],
  first: Size,
  second: Size,
) -> Bool {
  proved require @is_true_of(original, added) and first < @twins.size and second < @twins.size
  claim @is_true_of(original, added) and result == are_alike(original, added, first, second)

  (one, other) = (@lowest_twin(original, added, first), @lowest_twin(original, added, second))
  (low, high) = (min(one, other), max(one, other))
  if low == high { return true }
  if @unlike.has((low, high)) { return false }

  a = find_chunk(original, added, low)
  b = find_chunk(original, added, high)
  is_alike = a.tag == b.tag
    and a.is_required == b.is_required
    and a.depends_on == b.depends_on
    and a.body == b.body
  if is_alike { @twins[high] = low } else { @unlike.add((low, high)) }
  is_alike
}

// Whether these two lists of entries stand for the same tree.
fn Likeness.are_same_tree(
  edit self,
  original: [Chunk],
  added: [Chunk],
  was: [Entry],
  now: [Entry],
) -> Bool {
  proved require @is_true_of(original, added) and was.size == now.size
  proved require every at in 0..was.size { was[at].id < @twins.size and now[at].id < @twins.size }
  claim @is_true_of(original, added)
  claim result == (tree_of(original, added, was) == tree_of(original, added, now))

  for at, entry in now {
    invariant @is_true_of(original, added)
    invariant every done in 0..at {
      was[done].depth == now[done].depth and are_alike(original, added, was[done].id, now[done].id)
    }

    Entry { id, depth } = was[at]
    if depth != entry.depth { return false }

    // Chunks with the same twin are alike. `compare` would find that too, but among identical
    // chunks nearly every pair ends here, and calling it for each makes a move a third slower.
    if @twins[id] != @twins[entry.id] and not @compare(original, added, id, entry.id) {
      return false
    }
  }

  true
}
