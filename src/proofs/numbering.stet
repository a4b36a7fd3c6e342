// Why two chunks get the same numbers just if they're the same.
part of edits

spec fn extends<K: Exact>(now: [K], was: [K]) -> Bool {
  was.size <= now.size and every n in 0..was.size { now[n] == was[n] }
}

spec fn has_home_number(chunks: [Chunk], numbers: [Size?], keys: [HomeKey], at: Int) -> Bool {
  require 0 <= at < numbers.size <= chunks.size

  if numbers[at] is some(number) {
    number < keys.size and any group in 0..at {
      is_parent(chunks, group, at)
        and keys[number].outer == numbers[group]
        and keys[number].tag == chunks[group].tag
    }
  } else {
    every group in 0..at { not is_parent(chunks, group, at) }
  }
}

spec fn are_home_numbers(chunks: [Chunk], numbers: [Size?], keys: [HomeKey]) -> Bool {
  numbers.size == chunks.size
    and every at in 0..chunks.size { has_home_number(chunks, numbers, keys, at) }
}

proof fn home_numbers_agree(
  was: Side,
  old_homes: [Size?],
  left: Size,
  now: Side,
  new_homes: [Size?],
  right: Size,
  keys: Set<HomeKey>,
) {
  require are_home_numbers(was.chunks, old_homes, keys.keys()), left < was.chunks.size
  require are_home_numbers(now.chunks, new_homes, keys.keys()), right < now.chunks.size
  decreases left
  claim (old_homes[left] == new_homes[right])
    == (home_of(was.chunks, left) == home_of(now.chunks, right))

  parents_lead_home(was, left)
  parents_lead_home(now, right)
  if was.parents[left] is some(old_group) and now.parents[right] is some(new_group) {
    home_numbers_agree(was, old_homes, old_group, now, new_homes, new_group, keys)
  }
}

// The chunks from `at` on, up to the first that's inside fewer than `depth` groups.
spec fn run_at(chunks: [Chunk], at: Int, depth: Int) -> [Chunk] {
  require 0 <= at <= chunks.size

  chunks[at..at + held_count(chunks[at..], depth - 1)]
}

spec fn number_of_run(chunks: [Chunk], numbers: [Size], at: Int, depth: Int) -> Size? {
  if 0 <= at < chunks.size == numbers.size and chunks[at].depth >= depth {
    numbers[at]
  } else {
    none
  }
}

spec fn has_run_number(chunks: [Chunk], numbers: [Size], keys: [RunKey], at: Int) -> Bool {
  require 0 <= at < numbers.size == chunks.size

  keys.get(numbers[at]) is some(key)
    and key.first == chunks[at]
    and key.inside == number_of_run(chunks, numbers, at + 1, chunks[at].depth + 1)
    and key.later == number_of_run(chunks, numbers, subtree_end(chunks, at), chunks[at].depth)
}

spec fn are_run_numbers(chunks: [Chunk], numbers: [Size], keys: [RunKey]) -> Bool {
  numbers.size == chunks.size
    and every at in 0..chunks.size { has_run_number(chunks, numbers, keys, at) }
}

proof fn a_run_splits(chunks: [Chunk], at: Int) {
  require 0 <= at < chunks.size

  spec depth = chunks[at].depth
  spec end = subtree_end(chunks, at)
  claim run_at(chunks, at, depth)
    == [chunks[at]] + run_at(chunks, at + 1, depth + 1) + run_at(chunks, end, depth)
}

// Two runs can only be cut into a group's contents and what's after them in one way.
proof fn runs_meet_once(
  a: [Chunk],
  b: [Chunk],
  c: [Chunk],
  d: [Chunk],
  first: Chunk,
  other: Chunk,
) {
  require (every chunk in a { chunk.depth > first.depth }), starts_by(b, first.depth)
  require (every chunk in c { chunk.depth > first.depth }), starts_by(d, first.depth)
  claim ([first] + a + b == [other] + c + d) == (first == other and a == c and b == d)
}

proof fn run_numbers_agree(
  was: [Chunk],
  old_runs: [Size],
  left: Int,
  now: [Chunk],
  new_runs: [Size],
  right: Int,
  keys: Set<RunKey>,
  depth: Int,
) {
  require is_nested(was), are_run_numbers(was, old_runs, keys.keys()), 0 <= left <= was.size
  require is_nested(now), are_run_numbers(now, new_runs, keys.keys()), 0 <= right <= now.size
  require starts_by(was[left..], depth), starts_by(now[right..], depth)
  decreases was.size - left
  claim (number_of_run(was, old_runs, left, depth) == number_of_run(now, new_runs, right, depth))
    == (run_at(was, left, depth) == run_at(now, right, depth))

  if left < was.size
      and was[left].depth == depth
      and right < now.size
      and now[right].depth == depth {
    (old_end, new_end) = (subtree_end(was, left), subtree_end(now, right))
    run_numbers_agree(was, old_runs, left + 1, now, new_runs, right + 1, keys, depth + 1)
    run_numbers_agree(was, old_runs, old_end, now, new_runs, new_end, keys, depth)

    // On each side, a run is its first chunk and then those two runs.
    a_run_splits(was, left)
    a_run_splits(now, right)
    runs_meet_once(
      run_at(was, left + 1, depth + 1),
      run_at(was, old_end, depth),
      run_at(now, right + 1, depth + 1),
      run_at(now, new_end, depth),
      was[left],
      now[right],
    )
  }
}

// Whether two trees' numbers were taken from the same keys.
spec fn share_keys(was: Numbered, now: Numbered, homes: Set<HomeKey>, runs: Set<RunKey>) -> Bool {
  is_numbered(was, homes.keys(), runs.keys()) and is_numbered(now, homes.keys(), runs.keys())
}

spec fn is_numbered(tree: Numbered, homes: [HomeKey], runs: [RunKey]) -> Bool {
  is_nested(tree.side.chunks)
    and are_home_numbers(tree.side.chunks, tree.homes, homes)
    and are_run_numbers(tree.side.chunks, tree.runs, runs)
}

proof fn numbers_agree(
  was: Numbered,
  left: Size,
  now: Numbered,
  right: Size,
  homes: Set<HomeKey>,
  runs: Set<RunKey>,
) {
  require share_keys(was, now, homes, runs)
  require left < was.side.chunks.size, right < now.side.chunks.size

  spec a = was.side.chunks
  spec b = now.side.chunks
  claim is_unchanged(a, left, b, right)
    == (was.homes[left] == now.homes[right]
      and a[left] == b[right]
      and number_of_run(a, was.runs, left + 1, a[left].depth + 1)
        == number_of_run(b, now.runs, right + 1, b[right].depth + 1))

  home_numbers_agree(was.side, was.homes, left, now.side, now.homes, right, homes)
  if a[left] == b[right] {
    run_numbers_agree(a, was.runs, left + 1, b, now.runs, right + 1, runs, a[left].depth + 1)
  }
}
