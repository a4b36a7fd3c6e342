// Makes a script's edits one after another, on the chunks that their paths name in the original
// file. A step only shuffles small entries, so the chunks aren't copied or compared until the end.
import ./chunk_paths { BadPath, ChunkPath, PathIndex }
import ./chunks { Chunk, Tag, is_nested }
import ./edits { Draft, Edit, Place, Slot }

// A chunk's id is its position in the original file. New chunks get the numbers after those.
data Entry { id: Size, depth: Size }

// How a step took a chunk out of the tree.
pub type Exit = by_own_path | with_removed_group | with_replaced_group

pub type Workbench {
  pub readonly original: [Chunk],
  index: PathIndex,
  added: List<Chunk>,
  entries: List<Entry>,  // the tree as it stands, in file order

  // These are by id.
  pub readonly exits: List<Exit?>,
  is_touched: List<Bool>,  // whether a move has changed the chunk, or what's inside it
}

pub fn Workbench.new(original: [Chunk]) -> Workbench {
  proved require is_nested(original)

  Workbench {
    original,
    index: PathIndex(original),
    added: [],
    entries: List.filled_by(original.size, id => Entry { id, depth: original[id].depth }),
    exits: List.filled(original.size, none),
    is_touched: List.filled(original.size, false),
  }
}

// Its depth is the one that it had in the original file, or in its outline.
fn Workbench.chunk(self, id: Size) -> read Chunk {
  if id < @original.size { @original[id] } else { @added[id - @original.size] }
}

// Returns the position in the original file of the chunk that a path names.
pub fn Workbench.origin_of(self, path: ChunkPath) -> Size { @index.find(path) }

// Returns where that chunk is now.
fn Workbench.find(self, path: ChunkPath) -> Size {
  id = @origin_of(path)
  @entries.find_where(entry => entry.id == id) else fail BadPath { path, mismatch: :gone }
}

fn Workbench.end_of(self, at: Size) -> Size {
  var end = at + 1
  while end < @entries.size and @entries[end].depth > @entries[at].depth { end += 1 }
  end
}

fn Workbench.slot(self, place: Place) -> Slot {
  if place.relation is :into and place.target.is_top_level() {
    return Slot { at: @entries.size, depth: 0 }
  }

  at = @find(place.target)
  Entry { id, depth } = @entries[at]
  match place.relation {
    :before => Slot { at, depth }
    :after => Slot { at: @end_of(at), depth }
    :into if @chunk(id).body is :group => Slot { at: @end_of(at), depth: depth + 1 }
    :into => fail BadPath { path: place.target, mismatch: :not_a_group }
  }
}

// Puts new chunks, inside `depth` groups, in place of the entries in `start..end`.
fn Workbench.splice(edit self, start: Size, end: Size, chunks: [Chunk], depth: Size) {
  first = @exits.size
  run = List.filled_by(chunks.size, n => Entry { id: first + n, depth: chunks[n].depth + depth })
  @entries.replace_range(start, end, run)
  @added.extend(chunks)
  @exits.grow_by(chunks.size, none)
  @is_touched.grow_by(chunks.size, false)
}

// Puts new chunks in place of the one at `start`. All that's inside it leaves by `exit`.
fn Workbench.replace(edit self, start: Size, chunks: [Chunk], exit: Exit) {
  end = @end_of(start)
  for at in start..end {
    @exits[@entries[at].id] = if at == start { :by_own_path } else { exit }
  }

  @splice(start, end, chunks, @entries[start].depth)
}

fn Workbench.touch_groups_around(edit self, slot: Slot) {
  var depth = slot.depth
  for at in reverse 0..slot.at {
    if @entries[at].depth < depth {
      @is_touched[@entries[at].id] = true
      depth = @entries[at].depth
    }
  }
}

fn Workbench.look_alike(self, first: Entry, second: Entry) -> Bool {
  a = @chunk(first.id)
  b = @chunk(second.id)
  first.depth == second.depth
    and a.tag == b.tag
    and a.is_required == b.is_required
    and a.depends_on == b.depends_on
    and a.body == b.body
}

fn Workbench.move(edit self, start: Size, to: Slot) {
  (end, from) = (@end_of(start), Slot { at: start, depth: @entries[start].depth })
  moved = @entries[start..end].map(entry => {
    Entry { ..entry, depth: entry.depth + to.depth - from.depth }
  })

  // The run is what the entries from `low` on become, as far as the move disturbs them.
  low = min(start, to.at)
  run = if to.at <= start { moved + @entries[to.at..start] } else { @entries[end..to.at] + moved }
  if not every n, entry in run { @look_alike(entry, @entries[low + n]) } {
    for at in start..end { @is_touched[@entries[at].id] = true }
    @touch_groups_around(from)
    @touch_groups_around(to)
  }

  @entries.replace_range(low, low + run.size, run)
}

pub fn Workbench.make(edit self, request: Edit) {
  match request {
    :remove(path) => @replace(@find(path), [], :with_removed_group)
    :replace(path, chunks) => @replace(@find(path), chunks, :with_replaced_group)
    :insert(chunks, place) => {
      to = @slot(place)
      @splice(to.at, to.at, chunks, to.depth)
    }
    :move(path, place) => {
      (start, to) = (@find(path), @slot(place))
      if start < to.at <= @end_of(start) and to.depth > @entries[start].depth {
        fail BadPath { path, mismatch: :into_itself }
      }

      @move(start, to)
    }
  }
}

fn Workbench.touched_tags(self) -> List<Tag> {
  var tags = List<Tag>()
  for id, is_touched in @is_touched {
    if is_touched { tags.push(@chunk(id).tag) }
  }

  tags
}

// Returns what all the steps so far have made of the original tree.
pub fn Workbench.draft(self) -> Draft {
  tree = @entries.map(entry => Chunk { ..@chunk(entry.id), depth: entry.depth })
  origins: List<Size?> =
    @entries.map(entry => if entry.id < @original.size { entry.id } else { none })
  if tree == @original { return Draft { tree, origins, changed: [] } }

  changed = edits.compare_trees(@original, tree) + @touched_tags()
  Draft { tree, origins, changed }
}
