// Gives equal numbers to equal things in two trees. Then two chunks can be compared, with all
// that's inside them and around them, by looking at a few numbers. This is for
// `compare_by_numbers`.
part of edits

// The groups around a chunk: the number of those around its parent, and its parent's tag.
data HomeKey { outer: Size?, tag: Tag }

// A run of siblings: the first, and the numbers of the runs that are inside it and after it.
data RunKey { first: Chunk, inside: Size?, later: Size? }

// A key's number is its position in the Set.
fn number_for<K: Key + Copy + Owned>(edit keys: Set<K>, key: K) -> Size {
  claim extends(keys.keys(), (old keys).keys())
    and result < keys.size
    and keys.keys()[result] == key

  keys.add(key)
  keys.position(key) else panic("the key was just added")
}

// Returns a number for the groups around each chunk, or none for one at the top level.
fn number_homes(side: Side, edit keys: Set<HomeKey>) -> List<Size?> {
  claim extends(keys.keys(), (old keys).keys())
  claim are_home_numbers(side.chunks, result, keys.keys())

  chunks = side.chunks
  var numbers = List<Size?>()
  for at, parent in side.parents {
    invariant numbers.size == at and extends(keys.keys(), (old keys).keys())
    invariant every done in 0..at { has_home_number(chunks, numbers, keys.keys(), done) }

    if parent is some(group) {
      numbers.push(number_for(edit keys, HomeKey { outer: numbers[group], tag: chunks[group].tag }))
    } else {
      numbers.push(none)
    }
  }

  numbers
}

// Returns the position just past each chunk and all that's inside it.
fn ends_of(chunks: [Chunk]) -> List<Size> {
  claim result.size == chunks.size
  claim every at in 0..chunks.size { result[at] == subtree_end(chunks, at) }

  var ends = List.filled(chunks.size, Size(0))
  for at, chunk in reverse chunks {
    invariant every done in at..chunks.size { ends[done] == subtree_end(chunks, done) }

    var end = at + 1
    while end < chunks.size and chunks[end].depth > chunk.depth {
      invariant at < end <= chunks.size
      invariant every inner in at + 1..end { chunks[inner].depth > chunk.depth }

      end = ends[end]
    }

    ends[at] = end
  }

  ends
}

// Returns the number of the run at `depth` that starts at `at`, or none if that's empty.
fn run_number(chunks: [Chunk], numbers: [Size], at: Size, depth: Int) -> Size? {
  if at < chunks.size and chunks[at].depth >= depth { numbers[at] } else { none }
}

// Returns a number for the run that each chunk starts.
fn number_runs(chunks: [Chunk], edit keys: Set<RunKey>) -> List<Size> {
  claim extends(keys.keys(), (old keys).keys())
  claim are_run_numbers(chunks, result, keys.keys())

  ends = ends_of(chunks)
  var numbers = List.filled(chunks.size, Size(0))
  for at, first in reverse chunks {
    invariant every done in at..chunks.size { has_run_number(chunks, numbers, keys.keys(), done) }

    inside = run_number(chunks, numbers, at + 1, first.depth + 1)
    later = run_number(chunks, numbers, ends[at], first.depth)
    numbers[at] = number_for(edit keys, RunKey { first, inside, later })
  }

  numbers
}

data Numbered { side: Side, homes: List<Size?>, runs: List<Size> }

fn Numbered.new(tree: [Chunk], edit homes: Set<HomeKey>, edit runs: Set<RunKey>) -> Numbered {
  proved require is_nested(tree)
  claim result.side.chunks == tree and is_numbered(result, homes.keys(), runs.keys())
  claim extends(homes.keys(), (old homes).keys()) and extends(runs.keys(), (old runs).keys())

  side = Side(tree)
  Numbered { homes: number_homes(side, edit homes), runs: number_runs(tree, edit runs), side }
}

// Returns the number of the run that's inside the chunk at `at`.
fn Numbered.inside(self, at: Size) -> Size? {
  run_number(@side.chunks, @runs, at + 1, @side.chunks[at].depth + 1)
}

// Two trees whose numbers were taken from the same keys.
type Numbering { was: Numbered, now: Numbered, homes: Set<HomeKey>, runs: Set<RunKey> }
  claim share_keys(@was, @now, @homes, @runs)

fn Numbering.new(was: [Chunk], now: [Chunk]) -> Numbering {
  proved require is_nested(was) and is_nested(now)
  claim result.was.side.chunks == was and result.now.side.chunks == now

  var homes = Set<HomeKey>(), runs = Set<RunKey>()
  old_tree = Numbered(was, edit homes, edit runs)
  new_tree = Numbered(now, edit homes, edit runs)
  Numbering { was: old_tree, now: new_tree, homes, runs }
}

fn Numbering.is_unchanged(self, left: Size, right: Size) -> Bool {
  require left < @was.side.chunks.size and right < @now.side.chunks.size
  claim result == is_unchanged(@was.side.chunks, left, @now.side.chunks, right)

  proof numbers_agree(@was, left, @now, right, @homes, @runs)
  @was.homes[left] == @now.homes[right]
    and @was.side.chunks[left] == @now.side.chunks[right]
    and @was.inside(left) == @now.inside(right)
}
