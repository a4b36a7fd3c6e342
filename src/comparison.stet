// Compares two whole trees, in time that doesn't depend on their depth. Equal things are given
// equal numbers first, so nothing is walked again for each group around it. That costs a copy of
// each chunk, so a single replacement, whose depth is limited by its outline, compares directly.
part of edits

// The groups around a chunk: the number of those around its parent, and its parent's tag.
data HomeKey { outer: Size?, tag: Tag }

// A run of siblings: the first, and the numbers of the runs that are inside it and after it.
data RunKey { first: Chunk, inside: Size?, later: Size? }

// A key's number is its position in the Set.
fn number_for<K: Key + Copy + Owned>(edit keys: Set<K>, key: K) -> Size {
  claim extends(keys.keys(), (old keys).keys())
    and result < keys.size
    and keys.keys()[result] == key

  keys.add(key)
  keys.position(key) else panic("the key was just added")
}

// Returns a number for the groups around each chunk, or none for one at the top level.
fn number_homes(side: Side, edit keys: Set<HomeKey>) -> List<Size?> {
  claim extends(keys.keys(), (old keys).keys())
  claim are_home_numbers(side.chunks, result, keys.keys())

  chunks = side.chunks
  var numbers = List<Size?>()
  for at, parent in side.parents {
    invariant numbers.size == at and extends(keys.keys(), (old keys).keys())
    invariant every done in 0..at { has_home_number(chunks, numbers, keys.keys(), done) }

    if parent is some(group) {
      numbers.push(number_for(edit keys, HomeKey { outer: numbers[group], tag: chunks[group].tag }))
    } else {
      numbers.push(none)
    }
  }

  numbers
}

// Returns the position just past each chunk and all that's inside it.
fn ends_of(chunks: [Chunk]) -> List<Size> {
  claim result.size == chunks.size
  claim every at in 0..chunks.size { result[at] == subtree_end(chunks, at) }

  var ends = List.filled(chunks.size, Size(0))
  for at, chunk in reverse chunks {
    invariant every done in at..chunks.size { ends[done] == subtree_end(chunks, done) }

    var end = at + 1
    while end < chunks.size and chunks[end].depth > chunk.depth {
      invariant at < end <= chunks.size
      invariant every inner in at + 1..end { chunks[inner].depth > chunk.depth }

      end = ends[end]
    }

    ends[at] = end
  }

  ends
}

// Returns the number of the run at `depth` that starts at `at`, or none if that's empty.
fn run_number(chunks: [Chunk], numbers: [Size], at: Size, depth: Int) -> Size? {
  if at < chunks.size and chunks[at].depth >= depth { numbers[at] } else { none }
}

// Returns a number for the run that each chunk starts.
fn number_runs(chunks: [Chunk], edit keys: Set<RunKey>) -> List<Size> {
  claim extends(keys.keys(), (old keys).keys())
  claim are_run_numbers(chunks, result, keys.keys())

  ends = ends_of(chunks)
  var numbers = List.filled(chunks.size, Size(0))
  for at, first in reverse chunks {
    invariant every done in at..chunks.size { has_run_number(chunks, numbers, keys.keys(), done) }

    inside = run_number(chunks, numbers, at + 1, first.depth + 1)
    later = run_number(chunks, numbers, ends[at], first.depth)
    numbers[at] = number_for(edit keys, RunKey { first, inside, later })
  }

  numbers
}

data Numbered { side: Side, homes: List<Size?>, runs: List<Size> }

fn Numbered.new(tree: [Chunk], edit homes: Set<HomeKey>, edit runs: Set<RunKey>) -> Numbered {
  proved require is_nested(tree)
  claim result.side.chunks == tree and is_numbered(result, homes.keys(), runs.keys())
  claim extends(homes.keys(), (old homes).keys()) and extends(runs.keys(), (old runs).keys())

  side = Side(tree)
  Numbered { homes: number_homes(side, edit homes), runs: number_runs(tree, edit runs), side }
}

// Returns the number of the run that's inside the chunk at `at`.
fn Numbered.inside(self, at: Size) -> Size? {
  run_number(@side.chunks, @runs, at + 1, @side.chunks[at].depth + 1)
}

// Two trees whose numbers were taken from the same keys.
type Comparison { was: Numbered, now: Numbered, homes: Set<HomeKey>, runs: Set<RunKey> }
  claim share_keys(@was, @now, @homes, @runs)

fn Comparison.new(was: [Chunk], now: [Chunk]) -> Comparison {
  proved require is_nested(was) and is_nested(now)
  claim result.was.side.chunks == was and result.now.side.chunks == now

  var homes = Set<HomeKey>(), runs = Set<RunKey>()
  old_tree = Numbered(was, edit homes, edit runs)
  new_tree = Numbered(now, edit homes, edit runs)
  Comparison { was: old_tree, now: new_tree, homes, runs }
}

fn Comparison.is_same_chunk(self, left: Size, right: Size) -> Bool {
  require left < @was.side.chunks.size and right < @now.side.chunks.size
  claim result == are_alike(@was.side.chunks, left, @now.side.chunks, right)

  proof numbers_agree(@was, left, @now, right, @homes, @runs)
  @was.homes[left] == @now.homes[right]
    and @was.side.chunks[left] == @now.side.chunks[right]
    and @was.inside(left) == @now.inside(right)
}

// Whether the chunks at these positions are the same in both trees, with all that's inside them and
// the tags of the groups around them.
fn Comparison.are_same_chunks(self, in_was: [Size], in_now: [Size]) -> Bool {
  claim result == are_all_alike(@was.side.chunks, in_was, @now.side.chunks, in_now)

  in_was.size == in_now.size and every n in 0..in_was.size { @is_same_chunk(in_was[n], in_now[n]) }
}

// Returns each tag whose chunks, taken in order, aren't the same in both trees.
pub fn compare_trees(was: [Chunk], now: [Chunk]) -> List<Tag> {
  proved require is_nested(was) and is_nested(now)
  claim every tag: Tag { result.has(tag) == differs(was, now, tag) } by {
    alike_chunks_dont_differ(was, now, tag)
  }

  comparison = Comparison(was, now)
  (in_was, in_now) = (positions_by_tag(was), positions_by_tag(now))
  Set.of(in_was.keys() + in_now.keys()).keys().filter(tag => {
    first = in_was.get(tag) else return true
    second = in_now.get(tag) else return true
    not comparison.are_same_chunks(first, second)
  })
}
