// A path names one chunk by the tags that lead to it, as in SCEN/MESH. Where siblings share a tag,
// they're numbered from 1, as in SCEN/MESH:2. The path / is the top level of the file.
part proofs/chunk_paths

import ./chunks { Chunk, Tag, is_nested, is_parent, parents_of }

// The part of a path between two slashes.
data Segment { tag: Tag, number: Int? }

fn Segment.parse(text: Str) -> Segment? {
  (name, suffix) = text.cut(':')
  tag = try Tag.from_bytes(name)
  digits = suffix else return Segment { tag, number: none }
  number = try digits.parse_digits(10)
  if number >= 1 { Segment { tag, number } } else { none }
}

fn Segment.text(self) -> Text {
  if @number is some(number) { "{@tag}:{number}" } else { "{@tag}" }
}

pub type ChunkPath { segments: List<Segment> }

pub ChunkPath is Shown {
  fn text(self) -> Text {
    if @segments.is_empty() { "/" } else { @segments.map(segment => segment.text()).join("/") }
  }
}

pub ChunkPath is FromText {
  misfit = "must be a path such as SCEN/MESH:2"

  fn read(text: Str) -> ChunkPath? {
    var segments = List<Segment>()
    if text != "/" {
      for part in text.trim_prefix("/").split('/') { segments.push(try Segment.parse(part)) }
    }

    ChunkPath { segments }
  }
}

pub table Mismatch | message: Str {
  missing          | "there's no such chunk"
  ambiguous        | "several chunks have this path, so add a number such as :1"
  top_level        | "this is the whole file, and not a chunk"
  not_a_group      | "this chunk holds bytes, so no chunk can go into it"
  into_itself      | "a group can't be moved into itself"
  gone             | "an earlier step has removed or replaced this chunk"
}

// `path` stops at the segment that went wrong.
pub data BadPath { path: ChunkPath, mismatch: Mismatch }

pub fn ChunkPath.is_top_level(self) -> Bool { @segments.is_empty() }

// ## What a path means

// The position of the chunk that this path names, or none if it doesn't name exactly one.
pub spec fn ChunkPath.position(self, tree: [Chunk]) -> Size? {
  claim if result is some(at) { at < tree.size }

  follow(@segments, tree)
}

spec fn follow(segments: [Segment], tree: [Chunk]) -> Size? {
  claim if result is some(at) { at < tree.size }

  segment = try segments.last()
  group = follow(segments[..segments.size - 1], tree)
  if group is none and segments.size > 1 { return none }

  child_named(segment, tree, group)
}

spec fn child_named(segment: Segment, tree: [Chunk], group: Size?) -> Size? {
  siblings = children_tagged(tree, group, segment.tag, tree.size)
  if segment.number is some(number) {
    if 1 <= number <= siblings.size { siblings[number - 1] } else { none }
  } else {
    if siblings.size == 1 { siblings[0] } else { none }
  }
}

// Whether a chunk is directly inside `group`, or at the top level if that's none.
spec fn is_child(tree: [Chunk], group: Size?, at: Int) -> Bool {
  if group is some(parent) {
    is_parent(tree, parent, at)
  } else {
    0 <= at < tree.size and tree[at].depth == 0
  }
}

// The positions, before `end`, of a group's children that have this tag.
spec fn children_tagged(tree: [Chunk], group: Size?, tag: Tag, end: Size) -> List<Size> {
  decreases end
  claim every at in result { at < end and is_child(tree, group, at) }

  if end == 0 { return [] }
  at = end - 1
  earlier = children_tagged(tree, group, tag, at)
  if is_child(tree, group, at) and tree[at].tag == tag { earlier + [at] } else { earlier }
}

// ## From a path to a chunk

// Returns the one of `siblings` that a segment's number names. They all have that segment's tag.
fn choose(siblings: [Size], number: Int?) -> Size {
  if number is none and siblings.size > 1 { fail Mismatch.ambiguous }
  siblings.get((number else 1) - 1) else fail Mismatch.missing
}

// Returns, for each segment, the positions of the chunks that are at its depth and have its tag.
// One pass finds them all, so a long path doesn't cost a pass for each segment.
fn candidates_for(segments: [Segment], tree: [Chunk]) -> List<List<Size>> {
  claim result.size == segments.size
  claim every depth in 0..segments.size {
    result[depth] == at_depth(tree, depth, segments[depth].tag, tree.size)
  }

  var candidates = List.filled(segments.size, List<Size>())
  for at, chunk in tree {
    if chunk.depth < segments.size and segments[chunk.depth].tag == chunk.tag {
      candidates[chunk.depth].push(at)
    }
  }

  candidates
}

// Returns the position of the chunk that this path names.
pub fn ChunkPath.find(self, tree: [Chunk]) -> Size {
  proved require is_nested(tree)
  claim if succeeds { @position(tree) == result } else { @position(tree) is none }

  (parents, candidates) = (parents_of(tree), candidates_for(@segments, tree))
  var found: Size? = none
  for depth, segment in @segments {
    invariant found == follow(@segments[..depth], tree)

    siblings = candidates[depth].filter(at => parents[at] == found)
    proof candidates_hold_the_children(tree, parents, found, depth, segment.tag, tree.size)
    prove siblings == children_tagged(tree, found, segment.tag, tree.size)
    prove every at in siblings { tree[at].depth == depth }
    found = choose(siblings, segment.number) catch mismatch {
      proof no_way_on(@segments, depth + 1, tree)
      fail BadPath { path: ChunkPath { segments: @segments[..depth + 1] }, mismatch }
    }
  }

  found else fail BadPath { path: self, mismatch: :top_level }
}

// For following many paths in one tree. It costs more than a `find`, but only once.
pub type PathIndex {
  pub readonly tree: ProofOnly<List<Chunk>>,
  children: Map<(Size?, Tag), List<Size>>,  // by their group and their tag
}
  claim @tree.size <= Size.max_items() and every group: Size? {
    every tag: Tag {
      (@children.get((group, tag)) else []) == children_tagged(@tree, group, tag, @tree.size)
    }
  }

pub fn PathIndex.new(tree: [Chunk]) -> PathIndex {
  proved require is_nested(tree)
  claim result.tree == tree

  parents = parents_of(tree)
  var children = Map<(Size?, Tag), List<Size>>()
  for at, chunk in tree {
    invariant every group: Size? {
      every tag: Tag {
        (children.get((group, tag)) else []) == children_tagged(tree, group, tag, at)
      }
    }

    prove every group: Size? { (parents[at] == group) == is_child(tree, group, at) } by {
      parents_match_children(tree, parents, group, at)
    }

    children.get_or_insert((parents[at], chunk.tag), []).push(at)
  }

  PathIndex { tree: proof_only(tree), children }
}

pub fn PathIndex.find(self, path: ChunkPath) -> Size {
  claim if succeeds { path.position(@tree) == result } else { path.position(@tree) is none }

  var found: Size? = none
  for depth, segment in path.segments {
    invariant found == follow(path.segments[..depth], @tree) and (found is none) == (depth == 0)

    siblings: [Size] = if @children.get((found, segment.tag)) is some(tagged) { tagged } else { [] }
    found = choose(siblings, segment.number) catch mismatch {
      proof no_way_on(path.segments, depth + 1, @tree)
      fail BadPath { path: ChunkPath { segments: path.segments[..depth + 1] }, mismatch }
    }
  }

  found else fail BadPath { path, mismatch: :top_level }
}

// ## From a chunk to its path

// The paths of all the chunks in a tree, by position.
pub type Names {
  pub readonly tree: ProofOnly<List<Chunk>>,
  parents: List<Size?>,
  segments: List<Segment>,
}
  claim is_nested(@tree) and are_parents(@parents, @tree) and @segments.size == @tree.size
  claim every at in 0..@segments.size { is_last_segment(@segments[at], @tree, @parents[at], at) }

pub fn Names.new(tree: [Chunk]) -> Names {
  proved require is_nested(tree)
  claim result.tree == tree

  parents = parents_of(tree)
  var counts = Map<(Size?, Tag), Int>(), segments = List<Segment>()
  for at, chunk in tree {
    invariant segments.size == at
    invariant every group: Size? {
      every tag: Tag {
        (counts.get((group, tag)) else 0) == children_tagged(tree, group, tag, at).size
      }
    }

    invariant every done in 0..at {
      segments[done].tag == tree[done].tag
        and segments[done].number
          == children_tagged(tree, parents[done], tree[done].tag, done).size + 1
    }

    prove every group: Size? { (parents[at] == group) == is_child(tree, group, at) } by {
      parents_match_children(tree, parents, group, at)
    }

    edit count = counts.get_or_insert((parents[at], chunk.tag), 0)
    count += 1
    segments.push(Segment { tag: chunk.tag, number: count })
  }

  prove every at in 0..tree.size { is_last_segment(segments[at], tree, parents[at], at) } by {
    parents_match_children(tree, parents, parents[at], at)
    is_listed_in_order(tree, parents[at], at, tree.size)
  }

  for at, edit segment in segments {
    invariant segments.size == tree.size
    invariant every other in 0..tree.size {
      is_last_segment(segments[other], tree, parents[other], other)
    }

    if counts[(parents[at], segment.tag)] == 1 { segment.number = none }
  }

  Names { tree: proof_only(tree), parents, segments }
}

// Returns the last segment of a chunk's path.
pub fn Names.name(self, at: Size) -> Text { @segments[at].text() }

pub fn Names.path(self, at: Size) -> ChunkPath {
  claim result.position(@tree) == at

  var segments = List<Segment>(), next: Size? = at
  while next is some(inner) {
    invariant segments_to(self, next) + segments.reversed() == segments_to(self, at)

    segments.push(@segments[inner])
    next = @parents[inner]
  }

  proof segments_lead_back(self, at)
  ChunkPath { segments: segments.reversed() }
}
