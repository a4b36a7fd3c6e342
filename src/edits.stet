// Makes the change that was asked for and no other, and says which tags it changed.
part comparison, edit_rules, numbering
part proofs/changed_tags, proofs/edits, proofs/homes, proofs/numbering

import ./chunk_paths { BadPath, ChunkPath }
import ./chunks {
  Chunk, Nested, Tag, depth_limit, end_of, has_each, held_count, home_after, homes, is_nested,
  is_parent, parent_from, parents_of, subtree_end, tagged,
}

pub type Relation = before | after | into

pub data Place { relation: Relation, target: ChunkPath }

pub type Edit =
  | remove(ChunkPath)
  | insert(List<Chunk>, Place)
  | replace(ChunkPath, List<Chunk>)
  | move(ChunkPath, Place)

pub fn Edit.new_chunks(self) -> [Chunk] {
  match self {
    :insert(chunks, _) | :replace(_, chunks) => chunks
    :remove(_) | :move(_, _) => []
  }
}

// How a chunk was taken out of a tree.
pub type Exit =
  | by_own_path  // it's the one that was named, to be removed or replaced
  | with_removed_group
  | with_replaced_group
  | left_behind  // by an extraction

// An edited tree that still has its stale chunks.
pub data Draft {
  tree: List<Chunk> = [],
  origins: List<Size?> = [],  // each chunk's position before the edit, or none if it's new
  exits: List<Exit?>,         // by position before the edit, or none if the chunk is still there
  changed: List<Tag>,
}

fn no_exits(tree: [Chunk]) -> List<Exit?> { List.filled(tree.size, none) }

// The chunk at `start` is the one that's named, and those from there to `end` leave by `exit`.
fn exits_of_subtree(tree: [Chunk], start: Size, end: Size, exit: Exit) -> List<Exit?> {
  List.filled_by(tree.size, at => {
    if at == start { Exit.by_own_path } else if start < at < end { exit } else { none }
  })
}

// Appends a run of the original tree's chunks, `shift` levels deeper than they were.
fn Draft.carry(edit self, original: [Chunk], start: Size, end: Size, shift: Int = 0) {
  proved require start <= end <= original.size and @origins.size == @tree.size
  claim has_grown(old self, self, end - start)
    and carries(self, old @tree.size, original, start, end, shift)

  for at in start..end {
    @tree.push(Chunk { ..original[at], depth: original[at].depth + shift })
    @origins.push(at)
  }
}

// Appends new chunks, inside `depth` groups.
fn Draft.add(edit self, chunks: [Chunk], depth: Size) {
  proved require @origins.size == @tree.size
  claim has_grown(old self, self, chunks.size) and adds(self, old @tree.size, chunks, depth)

  for chunk in chunks {
    @tree.push(Chunk { ..chunk, depth: chunk.depth + depth })
    @origins.push(none)
  }
}

// A place for a chunk: just before position `at`, inside `depth` groups.
pub data Slot { at: Size, depth: Size }

pub fn slot_of<T: Nested>(items: [T], at: Size) -> Slot { Slot { at, depth: items[at].level() } }

// Returns where a place is among some items. `find` returns the position of the one that a path
// names, and `is_group` says whether the one at a position can hold others.
pub fn Place.slot_among<T: Nested>(
  self,
  items: [T],
  find: fn(ChunkPath) -> Size fails BadPath,
  is_group: fn(Size) -> Bool,
) -> Slot {
  if @relation is :into and @target.is_top_level() { return Slot { at: items.size, depth: 0 } }

  at = find(@target)
  depth = items[at].level()
  match @relation {
    :before => Slot { at, depth }
    :after => Slot { at: end_of(items, at), depth }
    :into if is_group(at) => Slot { at: end_of(items, at), depth: depth + 1 }
    :into => fail BadPath { path: @target, mismatch: :not_a_group }
  }
}

fn Place.slot(self, tree: [Chunk]) -> Slot {
  proved require is_nested(tree)
  claim if succeeds {
    @gap(tree) == Gap { at: result.at, depth: result.depth }
  } else {
    @gap(tree) is none
  }

  claim if succeeds { is_gap(tree, result.at, result.depth) }

  @slot_among(tree, path => path.find(tree), at => tree[at].body is :group)
}

// Returns the positions of the groups that would hold a chunk in this slot.
pub fn groups_around<T: Nested>(items: [T], slot: Slot) -> List<Size> {
  proved require slot.at <= items.size
  claim every group: Size {
    result.has(group)
      == (group < slot.at
        and items[group].level() < slot.depth
        and every between in group + 1..slot.at { items[between].level() > items[group].level() })
  }

  var groups = List<Size>(), depth = slot.depth
  for at in reverse 0..slot.at {
    invariant depth <= slot.depth and every later in at..slot.at { items[later].level() >= depth }
    invariant depth == slot.depth or any later in at..slot.at { items[later].level() == depth }

    if items[at].level() < depth {
      groups.push(at)
      depth = items[at].level()
    }
  }

  groups
}

// Returns the positions of the groups that hold the chunk at `at`.
pub fn Draft.groups_around(self, at: Size) -> List<Size> {
  require at < @tree.size
  claim every group: Size {
    result.has(group) == is_around(@tree, group, at, @tree[at].depth)
  }

  groups_around(@tree, slot_of(@tree, at))
}

fn tags_around(tree: [Chunk], slot: Slot) -> List<Tag> {
  proved require slot.at <= tree.size
  claim every tag: Tag {
    result.has(tag) == is_tag_around(tree, tag, slot.at, slot.depth)
  }

  groups_around(tree, slot).map(group => tree[group].tag)
}

fn tags_of(chunks: [Chunk]) -> List<Tag> {
  claim every tag: Tag {
    result.has(tag) == any chunk in chunks { chunk.tag == tag }
  }

  chunks.map(chunk => chunk.tag)
}

fn draft_removal(tree: [Chunk], start: Size) -> Draft {
  proved require start < tree.size
  claim is_replacement(result, tree, start, [])
  claim takes_out(result, tree, start, :with_removed_group)
  claim every tag: Tag { result.changed.has(tag) == differs(tree, result.tree, tag) } by {
    what_a_splice_changes(result, tree, start, subtree_end(tree, start), [], tree[start].depth, tag)
  }

  end = end_of(tree, start)
  var draft = Draft {
    exits: exits_of_subtree(tree, start, end, :with_removed_group),
    changed: tags_of(tree[start..end]) + tags_around(tree, slot_of(tree, start)),
  }

  draft.carry(tree, 0, start)
  draft.carry(tree, end, tree.size)
  draft
}

fn draft_insertion(tree: [Chunk], chunks: [Chunk], slot: Slot) -> Draft {
  require not chunks.is_empty()
  proved require is_gap(tree, slot.at, slot.depth) and is_nested(chunks)
  claim is_splice(result, tree, slot.at, slot.at, chunks, slot.depth)
    and takes_nothing_out(result, tree)
  claim every tag: Tag { result.changed.has(tag) == differs(tree, result.tree, tag) } by {
    what_a_splice_changes(result, tree, slot.at, slot.at, chunks, slot.depth, tag)
  }

  var draft = Draft { exits: no_exits(tree), changed: tags_of(chunks) + tags_around(tree, slot) }
  draft.carry(tree, 0, slot.at)
  draft.add(chunks, slot.depth)
  draft.carry(tree, slot.at, tree.size)
  draft
}

// A replacement may repeat much of what was there, and only the differences count as changes.
fn draft_replacement(tree: [Chunk], start: Size, chunks: [Chunk]) -> Draft {
  proved require start < tree.size and is_nested(chunks)
  claim is_replacement(result, tree, start, chunks)
  claim takes_out(result, tree, start, :with_replaced_group)
  claim every tag: Tag { result.changed.has(tag) == differs(tree, result.tree, tag) } by {
    what_a_splice_changes(
      result,
      tree,
      start,
      subtree_end(tree, start),
      chunks,
      tree[start].depth,
      tag,
    )
  }

  end = end_of(tree, start)
  var draft = Draft { exits: exits_of_subtree(tree, start, end, :with_replaced_group), changed: [] }
  draft.carry(tree, 0, start)
  draft.add(chunks, tree[start].depth)
  draft.carry(tree, end, tree.size)

  (was, now) = (tree[start..end], draft.tree[start..start + chunks.size])
  if was != now {
    draft.changed = compare_directly(was, now) + tags_around(tree, slot_of(tree, start))
  }

  draft
}

fn draft_move(tree: [Chunk], start: Size, to: Slot) -> Draft {
  proved require start < tree.size and is_gap(tree, to.at, to.depth)
  proved require not is_around(tree, start, to.at, to.depth)
  claim is_move(result, tree, start, to.at, to.depth) and takes_nothing_out(result, tree)
  claim every tag: Tag {
    result.changed.has(tag)
      == (result.tree != tree and is_touched_by_move(tree, tag, start, to.at, to.depth))
  }

  end = end_of(tree, start)
  from = slot_of(tree, start)

  // A place that's strictly between `start` and `end` would be inside the moved chunk.
  prove to.at <= start or to.at >= end

  shift = to.depth - from.depth
  var draft = Draft {
    exits: no_exits(tree),
    changed: tags_of(tree[start..end]) + tags_around(tree, from) + tags_around(tree, to),
  }

  if to.at <= start {
    draft.carry(tree, 0, to.at)
    draft.carry(tree, start, end, shift)
    draft.carry(tree, to.at, start)
    draft.carry(tree, end, tree.size)
  } else {
    draft.carry(tree, 0, start)
    draft.carry(tree, end, to.at)
    draft.carry(tree, start, end, shift)
    draft.carry(tree, to.at, tree.size)
  }

  if draft.tree == tree { draft.changed.clear() }
  draft
}

// Leaves behind all but the chunk at `start` and what's inside it. A nested chunk leaves its groups
// too, which changes every tag in it.
pub fn draft_extraction(tree: [Chunk], start: Size) -> Draft {
  proved require is_nested(tree) and start < tree.size
  claim is_extraction(result, tree, start) and is_nested(result.tree) and accounts_for(result, tree)
  claim every origin in 0..tree.size {
    is_inside = start <= origin < subtree_end(tree, start)
    result.has_origin(origin) == is_inside
      and result.exits[origin] == if is_inside { none } else { Exit.left_behind }
  }

  claim every tag: Tag { result.changed.has(tag) == differs(tree, result.tree, tag) } by {
    what_an_extraction_changes(result, tree, start, tag)
  }

  claim if start == 0 and subtree_end(tree, 0) == tree.size {
    result.tree == tree and result.changed.is_empty()
  }

  (end, depth) = (end_of(tree, start), tree[start].depth)
  changed = if depth > 0 { tags_of(tree) } else { tags_of(tree[..start]) + tags_of(tree[end..]) }
  exits: List<Exit?> =
    List.filled_by(tree.size, at => if start <= at < end { none } else { Exit.left_behind })
  var draft = Draft { exits, changed }
  draft.carry(tree, start, end, -depth)
  draft
}

pub fn Edit.draft(self, tree: [Chunk]) -> Draft {
  proved require is_nested(tree) and is_nested(@new_chunks())
  claim succeeds == @is_possible(tree)
  claim if succeeds { @results_in(tree, result) and is_nested(result.tree) } by {
    edits_stay_nested(self, tree, result)
  }

  // It has every chunk but those that were removed or replaced.
  claim if succeeds {
    every origin in 0..tree.size { result.has_origin(origin) == not @discards(tree, origin) }
  } by {
    what_is_carried(self, tree, result, origin)
  }

  // It says how each of those left.
  claim if succeeds {
    accounts_for(result, tree)
      and every origin in 0..tree.size { result.exits[origin] == @exit_of(tree, origin) }
  }

  // The tags that are listed as changed are just those that the rules say.
  claim if succeeds {
    every tag: Tag { result.changed.has(tag) == @changes(tree, result.tree, tag) }
  }

  // No tag whose chunks come out different is left off the list.
  claim if succeeds {
    every tag: Tag {
      if differs(tree, result.tree, tag) { result.changed.has(tag) }
    }
  }

  match self {
    :remove(path) => draft_removal(tree, path.find(tree))
    :insert(chunks, place) => draft_insertion(tree, chunks, place.slot(tree))
    :replace(path, chunks) => draft_replacement(tree, path.find(tree), chunks)
    :move(path, place) => {
      (start, to) = (path.find(tree), place.slot(tree))
      if groups_around(tree, to).has(start) { fail BadPath { path, mismatch: :into_itself } }
      draft = draft_move(tree, start, to)
      prove every tag: Tag {
        if not is_touched_by_move(tree, tag, start, to.at, to.depth) {
          not differs(tree, draft.tree, tag)
        }
      } by {
        a_move_leaves_other_tags(draft, tree, start, to.at, to.depth, tag)
      }

      draft
    }
  }
}
