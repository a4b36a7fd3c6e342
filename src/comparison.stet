// Compares two whole trees, in time that doesn't depend on their depth. Equal things are given
// equal numbers first, so nothing is walked again for each group around it. That costs a copy of
// each chunk, so a single replacement, whose depth is limited by its outline, compares directly.
part of edits

// The groups around a chunk: the number of those around its parent, and its parent's tag.
data HomeKey { outer: Size?, tag: Tag }

// A run of siblings: the first, and the numbers of the runs that are inside it and after it.
data RunKey { first: Chunk, inside: Size?, later: Size? }

// A key's number is its position in the Set.
fn number_for<K: Key + Copy + Owned>(edit keys: Set<K>, key: K) -> Size {
  from key

  keys.add(key)
  keys.position(key) else panic("the key was just added")
}

// Returns a number for the groups around each chunk, or none for one at the top level.
fn number_homes(chunks: [Chunk], edit keys: Set<HomeKey>) -> List<Size?> {
  var numbers = List<Size?>()
  for parent in parents_of(chunks) {
    if parent is some(group) {
      numbers.push(number_for(edit keys, HomeKey { outer: numbers[group], tag: chunks[group].tag }))
    } else {
      numbers.push(none)
    }
  }

  numbers
}

// Returns the position just past each chunk and all that's inside it.
fn ends_of(chunks: [Chunk]) -> List<Size> {
  var ends = List.filled(chunks.size, Size(0))
  for at, chunk in reverse chunks {
    var end = at + 1
    while end < chunks.size and chunks[end].depth > chunk.depth { end = ends[end] }
    ends[at] = end
  }

  ends
}

// Returns the number of the run at `depth` that starts at `at`, or none if that's empty.
fn run_number(chunks: [Chunk], numbers: [Size], at: Size, depth: Int) -> Size? {
  if at < chunks.size and chunks[at].depth >= depth { numbers[at] } else { none }
}

// Returns a number for the run that each chunk starts.
fn number_runs(chunks: [Chunk], edit keys: Set<RunKey>) -> List<Size> {
  ends = ends_of(chunks)
  var numbers = List.filled(chunks.size, Size(0))
  for at, first in reverse chunks {
    inside = run_number(chunks, numbers, at + 1, first.depth + 1)
    later = run_number(chunks, numbers, ends[at], first.depth)
    numbers[at] = number_for(edit keys, RunKey { first, inside, later })
  }

  numbers
}

// Returns each tag whose chunks, taken in order, aren't the same in both trees.
pub fn compare_trees(was: [Chunk], now: [Chunk]) -> List<Tag> {
  var home_keys = Set<HomeKey>(), run_keys = Set<RunKey>()
  old_homes = number_homes(was, edit home_keys)
  new_homes = number_homes(now, edit home_keys)
  old_runs = number_runs(was, edit run_keys)
  new_runs = number_runs(now, edit run_keys)

  (in_was, in_now) = (positions_by_tag(was), positions_by_tag(now))
  Set.of(in_was.keys() + in_now.keys()).keys().filter(tag => {
    first = in_was.get(tag) else return true
    second = in_now.get(tag) else return true
    first.size != second.size or any n in 0..first.size {
      (left, right) = (first[n], second[n])
      old_homes[left] != new_homes[right]
        or was[left] != now[right]
        or run_number(was, old_runs, left + 1, was[left].depth + 1)
          != run_number(now, new_runs, right + 1, now[right].depth + 1)
    }
  })
}
