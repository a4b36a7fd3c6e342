// Makes a script's edits one after another, on the chunks that their paths name in the original
// file. A step only shuffles small entries, so the chunks aren't copied until the end.
part likeness, step_rules, proofs/workbench

import ./chunk_paths { BadPath, ChunkPath, PathIndex }
import ./chunks { Chunk, Nested, Tag, end_of, has_each, is_nested, subtree_end }
import ./edits {
  Draft, Edit, Exit, Place, Slot, differs, groups_around, is_around, is_gap, slot_of,
}

// A chunk's id is its position in the original file. New chunks get the numbers after those.
data Entry { id: Size, depth: Size }

Entry is Nested {
  fn level(self) -> Size { @depth }
}

pub type Workbench {
  pub readonly original: [Chunk],
  index: PathIndex,
  pub readonly added: List<Chunk>,
  entries: List<Entry>,  // the tree as it stands, in file order
  likeness: Likeness,
  steps_made: Size,
  added_by: List<Size>,  // for each new chunk, how many steps came before the one that added it

  // These are by id.
  exits: List<Exit?>,
  is_touched: List<Bool>,  // whether a move has changed the chunk, or what's inside it
}
  claim @index.tree == @original and is_nested(@original)
  claim @added_by.size == @added.size
  claim @exits.size == @original.size + @added.size and @is_touched.size == @exits.size
  claim are_in_use(@entries, @exits) and @likeness.is_true_of(@original, @added)
  claim is_nested(tree_of(@original, @added, @entries))

pub fn Workbench.new(original: [Chunk]) -> Workbench {
  proved require is_nested(original)
  claim result.original == original and result.is_fresh()

  Workbench {
    original,
    index: PathIndex(original),
    added: [],
    entries: List.filled_by(original.size, id => Entry { id, depth: original[id].depth }),
    likeness: Likeness(original.size),
    steps_made: 0,
    added_by: [],
    exits: List.filled(original.size, none),
    is_touched: List.filled(original.size, false),
  }
}

// Its depth is the one that it had in the original file, or in its outline.
fn find_chunk(original: [Chunk], added: [Chunk], id: Size) -> read Chunk {
  if id < original.size { original[id] } else { added[id - original.size] }
}

fn Workbench.chunk(self, id: Size) -> read Chunk { find_chunk(@original, @added, id) }

// Returns the position in the original file of the chunk that a path names.
pub fn Workbench.origin_of(self, path: ChunkPath) -> Size {
  claim if succeeds { path.position(@original) == result } else { path.position(@original) is none }

  @index.find(path)
}

// Returns where that chunk is now.
fn Workbench.find(self, path: ChunkPath) -> Size {
  claim every at: Size { @has_at(path, at) == (succeeds and result == at) }

  id = @origin_of(path)
  @entries.find_where(entry => entry.id == id) else fail BadPath { path, mismatch: :gone }
}

fn Workbench.slot(self, place: Place) -> Slot {
  claim if succeeds { @is_place(place, result.at, result.depth) }
  claim every to: Slot {
    if @is_place(place, to.at, to.depth) { succeeds and result == to }
  }

  claim if succeeds { is_gap(@tree(), result.at, result.depth) }

  place.slot_among(@entries, path => @find(path), at => @chunk(@entries[at].id).body is :group)
}

fn record_exits(edit exits: List<Exit?>, taken: [Entry], exit: Exit) {
  proved require are_distinct(taken) and every entry in taken { entry.id < exits.size }
  claim exits.size == old exits.size and records_exits(old exits, exits, taken, exit)

  for n, entry in taken {
    exits[entry.id] = if n == 0 { :by_own_path } else { exit }
  }
}

// Puts new chunks at `slot`, in place of the entries from there to `end`. The first of those is
// the chunk that the step names, and the others leave by `exit`. An insertion takes none out, and
// has no exit.
fn Workbench.splice(edit self, slot: Slot, end: Size, chunks: [Chunk], exit: Exit?) {
  proved require is_nested(chunks) and is_gap(@tree(), slot.at, slot.depth)
  proved require slot.at <= end <= @entries.size and (exit is none) == (end == slot.at)
  proved require end == @entries.size or @entries[end].depth <= slot.depth
  claim is_splice(old self, self, slot.at, end, chunks, slot.depth)
  claim records_exits(old @exits, @exits, (old @entries)[slot.at..end], exit)

  spec was = self
  first = @exits.size
  if exit is some(way) { record_exits(edit @exits, @entries[slot.at..end], way) }
  run = List.filled_by(chunks.size, n => Entry {
    id: first + n,
    depth: chunks[n].depth + slot.depth,
  })

  @entries.replace_range(slot.at, end, run)
  @added.extend(chunks)
  @added_by.grow_by(chunks.size, @steps_made)
  @likeness.grow_by(chunks.size)
  @exits.grow_by(chunks.size, none)
  @is_touched.grow_by(chunks.size, false)
  proof splices_stay_nested(was, @entries, slot.at, end, chunks, slot.depth)
  proof splices_stay_in_use(
    was.entries, was.exits, @entries, @exits, slot.at, end, chunks, slot.depth, exit,
  )
}

fn Workbench.insert(edit self, slot: Slot, chunks: [Chunk]) {
  proved require is_nested(chunks) and is_gap(@tree(), slot.at, slot.depth)
  claim is_insertion(old self, self, slot.at, chunks, slot.depth)

  @splice(slot, slot.at, chunks, exit: none)
}

fn Workbench.replace(edit self, start: Size, chunks: [Chunk], exit: Exit) {
  proved require start < @entries.size and is_nested(chunks)
  claim is_replacement(old self, self, start, chunks, exit)

  @splice(slot_of(@entries, start), end_of(@entries, start), chunks, exit)
}

fn touch(edit is_touched: List<Bool>, entries: [Entry]) {
  claim is_touched.size == old is_touched.size
  claim every id in 0..is_touched.size {
    is_touched[id] == ((old is_touched)[id] or has_id(entries, id))
  }

  for entry in entries { is_touched[entry.id] = true }
}

fn touch_groups_around(edit is_touched: List<Bool>, entries: [Entry], slot: Slot) {
  proved require slot.at <= entries.size
  claim is_touched.size == old is_touched.size
  claim every id in 0..is_touched.size {
    is_touched[id] == ((old is_touched)[id] or is_id_around(entries, id, slot.at, slot.depth))
  }

  for group in groups_around(entries, slot) { is_touched[entries[group].id] = true }
}

// Returns the entries with those in `start..end` moved to a slot that's not among them.
fn with_run_moved(entries: [Entry], start: Size, end: Size, to: Slot) -> List<Entry> {
  proved require start < end <= entries.size and (to.at <= start or end <= to.at <= entries.size)
  claim are_moved(entries, result, start, end, to.at, to.depth)

  shift = to.depth - entries[start].depth
  var moved = copy entries
  if to.at <= start {
    moved[to.at..end].rotate_left(start - to.at)
  } else {
    moved[start..to.at].rotate_left(end - start)
  }

  landing = if to.at <= start { to.at } else { to.at - (end - start) }
  for edit entry in moved[landing..landing + end - start] { entry.depth += shift }
  moved
}

fn Workbench.move(edit self, start: Size, to: Slot) {
  proved require start < @entries.size and is_gap(@tree(), to.at, to.depth)
  proved require not is_around(@tree(), start, to.at, to.depth)
  claim is_move(old self, self, start, to.at, to.depth)
  claim touches_for_move(old self, self, start, to.at, to.depth)

  end = end_of(@entries, start)
  entries = with_run_moved(@entries, start, end, to)
  proof moves_stay_nested(self, entries, start, to.at, to.depth)
  proof moves_stay_in_use(@entries, entries, @exits, start, end, to.at, to.depth)
  if not @likeness.are_same_tree(@original, @added, @entries, entries) {
    touch(edit @is_touched, @entries[start..end])
    touch_groups_around(edit @is_touched, @entries, slot_of(@entries, start))
    touch_groups_around(edit @is_touched, @entries, to)
  }

  @entries = entries
}

pub fn Workbench.make(edit self, request: Edit) {
  proved require is_nested(request.new_chunks())
  claim succeeds == (old self).allows(request)
  claim if succeeds { is_step(old self, self, request) }
  claim @original == old @original

  match request {
    :remove(path) => @replace(@find(path), [], :with_removed_group)
    :replace(path, chunks) => @replace(@find(path), chunks, :with_replaced_group)
    :insert(chunks, place) => @insert(@slot(place), chunks)
    :move(path, place) => {
      (start, to) = (@find(path), @slot(place))
      is_inside = start < to.at <= end_of(@entries, start) and to.depth > @entries[start].depth
      if is_inside { fail BadPath { path, mismatch: :into_itself } }
      @move(start, to)
    }
  }

  @steps_made += 1
}

// Returns the earliest step, counting from 0, that added a chunk which a later step took away.
pub fn Workbench.first_lost_addition(self) -> Size? {
  claim (result is none) == @keeps_new_chunks()

  lost = try @exits[@original.size..].find_where(exit => exit is not none)
  @added_by[lost]
}

fn Workbench.touched_tags(self) -> List<Tag> {
  claim every tag: Tag { result.has(tag) == @has_touched(tag) }

  var tags = List<Tag>()
  for id, is_touched in @is_touched {
    if is_touched { tags.push(@chunk(id).tag) }
  }

  tags
}

// Returns what all the steps so far have made of the original tree.
pub fn Workbench.draft(self) -> Draft {
  claim @has_draft(result)

  tree = @entries.map(entry => Chunk { ..@chunk(entry.id), depth: entry.depth })
  origins: List<Size?> =
    @entries.map(entry => if entry.id < @original.size { entry.id } else { none })
  exits = copy @exits[..@original.size]
  prove tree == @tree()
  if tree == @original { return Draft { tree, origins, exits, changed: [] } }

  changed = edits.compare_by_numbers(@original, tree) + @touched_tags()
  Draft { tree, origins, exits, changed }
}
