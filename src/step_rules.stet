// What each step has to do, for claims. None of this is built into the program.
part of workbench

spec fn chunk_with_id(original: [Chunk], added: [Chunk], id: Int) -> Chunk {
  require 0 <= id < original.size + added.size

  if id < original.size { original[id] } else { added[id - original.size] }
}

spec fn tree_of(original: [Chunk], added: [Chunk], entries: [Entry]) -> List<Chunk> {
  require every entry in entries { entry.id < original.size + added.size }
  claim result.size == entries.size
  claim every at in 0..entries.size {
    result[at]
      == Chunk { ..chunk_with_id(original, added, entries[at].id), depth: entries[at].depth }
  }

  last = entries.last() else return []
  tree_of(original, added, entries[..entries.size - 1])
    + [Chunk { ..chunk_with_id(original, added, last.id), depth: last.depth }]
}

// The tree as it stands.
pub spec fn Workbench.tree(self) -> List<Chunk> { tree_of(@original, @added, @entries) }

// Whether the chunk at `at` is the one that this path names in the original file.
spec fn Workbench.has_at(self, path: ChunkPath, at: Int) -> Bool {
  0 <= at < @entries.size and path.position(@original) == @entries[at].id
}

// Whether this is where a place is now.
spec fn Workbench.is_place(self, place: Place, at: Int, depth: Int) -> Bool {
  if place.relation is :into and place.target.is_top_level() {
    return at == @entries.size and depth == 0
  }

  any target in 0..@entries.size {
    @has_at(place.target, target) and match place.relation {
      :before => at == target and depth == @tree()[target].depth
      :after => at == subtree_end(@tree(), target) and depth == @tree()[target].depth
      :into => @tree()[target].body is :group
        and at == subtree_end(@tree(), target)
        and depth == @tree()[target].depth + 1
    }
  }
}

// Whether a step's paths name chunks and places that are still there, and it doesn't move a group
// into itself.
pub spec fn Workbench.allows(self, request: Edit) -> Bool {
  match request {
    :remove(path) | :replace(path, _) => any start: Size { @has_at(path, start) }
    :insert(_, place) => any to: Slot { @is_place(place, to.at, to.depth) }
    :move(path, place) => any start: Size {
      @has_at(path, start) and any to: Slot {
        @is_place(place, to.at, to.depth) and not is_around(@tree(), start, to.at, to.depth)
      }
    }
  }
}

// Whether `now` is `was` with this step made, and with every other chunk as it was.
pub spec fn is_step(was: Workbench, now: Workbench, request: Edit) -> Bool {
  match request {
    :remove(path) => any start: Size {
      was.has_at(path, start) and is_replacement(was, now, start, [], :with_removed_group)
    }
    :replace(path, chunks) => any start: Size {
      was.has_at(path, start) and is_replacement(was, now, start, chunks, :with_replaced_group)
    }
    :insert(chunks, place) => any to: Slot {
      was.is_place(place, to.at, to.depth) and is_insertion(was, now, to.at, chunks, to.depth)
    }
    :move(path, place) => any start: Size {
      was.has_at(path, start) and any to: Slot {
        was.is_place(place, to.at, to.depth)
          and is_move(was, now, start, to.at, to.depth)
          and touches_for_move(was, now, start, to.at, to.depth)
      }
    }
  }
}

spec fn is_insertion(was: Workbench, now: Workbench, at: Int, added: [Chunk], depth: Int) -> Bool {
  is_splice(was, now, at, at, added, depth)
    and every id in 0..was.exits.size { now.exits[id] == was.exits[id] }
}

spec fn is_replacement(
  was: Workbench,
  now: Workbench,
  start: Int,
  added: [Chunk],
  exit: Exit,
) -> Bool {
  if not (0 <= start < was.entries.size) { return false }

  end = subtree_end(was.tree(), start)
  is_splice(was, now, start, end, added, was.entries[start].depth)
    and records_exits(was.exits, now.exits, was.entries[start..end], exit)
}

// Whether the first of `taken` has left by its own path and the rest by `exit`, and no other has.
spec fn records_exits(was: [Exit?], now: [Exit?], taken: [Entry], exit: Exit?) -> Bool {
  was.size <= now.size
    and (every n, entry in taken {
      entry.id < now.size and now[entry.id] == if n == 0 { Exit.by_own_path } else { exit }
    })
    and every id in 0..was.size { has_id(taken, id) or now[id] == was[id] }
}

spec fn has_id(entries: [Entry], id: Int) -> Bool {
  any entry in entries { entry.id == id }
}

spec fn are_distinct(entries: [Entry]) -> Bool {
  every at in 0..entries.size {
    every earlier in 0..at { entries[earlier].id != entries[at].id }
  }
}

// Whether `now` has `added`, inside `depth` groups, in place of what `was` had in `start..end`.
spec fn is_splice(
  was: Workbench,
  now: Workbench,
  start: Int,
  end: Int,
  added: [Chunk],
  depth: Int,
) -> Bool {
  now.original == was.original
    and now.added == was.added + added
    and are_spliced(was.entries, now.entries, start, end, added, depth, was.exits.size)
    and now.is_touched == was.is_touched + added.map(_ => false)
}

// The new entries have the ids from `first` on.
spec fn are_spliced(
  was: [Entry],
  now: [Entry],
  start: Int,
  end: Int,
  added: [Chunk],
  depth: Int,
  first: Int,
) -> Bool {
  start <= end
    and now.size == was.size - (end - start) + added.size
    and carries(now, 0, was, 0, start, 0)
    and carries(now, start + added.size, was, end, was.size, 0)
    and every at in start..start + added.size {
      now[at].id == first + at - start and now[at].depth == added[at - start].depth + depth
    }
}

// Whether `now` has the chunk at `start`, with all that's inside it, just before what was at `to`.
spec fn is_move(was: Workbench, now: Workbench, start: Int, to: Int, depth: Int) -> Bool {
  0 <= start < was.entries.size
    and now.original == was.original
    and now.added == was.added
    and now.exits == was.exits
    and are_moved(was.entries, now.entries, start, subtree_end(was.tree(), start), to, depth)
}

spec fn are_moved(was: [Entry], now: [Entry], start: Int, end: Int, to: Int, depth: Int) -> Bool {
  if not (0 <= start < was.size == now.size) { return false }

  (count, shift) = (end - start, depth - was[start].depth)
  if to <= start {
    carries(now, 0, was, 0, to, 0)
      and carries(now, to, was, start, end, shift)
      and carries(now, to + count, was, to, start, 0)
      and carries(now, end, was, end, was.size, 0)
  } else {
    carries(now, 0, was, 0, start, 0)
      and carries(now, start, was, end, to, 0)
      and carries(now, to - count, was, start, end, shift)
      and carries(now, to, was, to, was.size, 0)
  }
}

// Whether `now` has `was[start..end]` at position `at`, `shift` levels deeper.
spec fn carries(now: [Entry], at: Int, was: [Entry], start: Int, end: Int, shift: Int) -> Bool {
  0 <= start <= end <= was.size
    and 0 <= at
    and at + end - start <= now.size
    and every here in at..at + end - start {
      now[here].id == was[start + here - at].id
        and now[here].depth == was[start + here - at].depth + shift
    }
}

// A move touches what it moves, and the groups that it leaves and enters, unless the tree comes out
// the same.
spec fn touches_for_move(was: Workbench, now: Workbench, start: Int, to: Int, depth: Int) -> Bool {
  require 0 <= start < was.entries.size

  tree = was.tree()
  now.is_touched.size == was.is_touched.size and every id in 0..was.is_touched.size {
    now.is_touched[id]
      == (was.is_touched[id]
        or (now.tree() != tree
          and (has_id(was.entries[start..subtree_end(tree, start)], id)
            or is_id_around(was.entries, id, start, tree[start].depth)
            or is_id_around(was.entries, id, to, depth))))
  }
}

// Whether the group with this id would hold a chunk that was put just before `at`, at this depth.
spec fn is_id_around(entries: [Entry], id: Int, at: Int, depth: Int) -> Bool {
  at <= entries.size and any group in 0..at {
    entries[group].id == id and is_open(entries, group, at, depth)
  }
}

spec fn is_open(entries: [Entry], group: Int, at: Int, depth: Int) -> Bool {
  0 <= group < at <= entries.size
    and entries[group].depth < depth
    and every between in group + 1..at { entries[between].depth > entries[group].depth }
}

// Whether the steps so far count as a change to this tag.
pub spec fn Workbench.changes(self, tag: Tag) -> Bool {
  @tree() != @original and (differs(@original, @tree(), tag) or @has_touched(tag))
}

spec fn Workbench.has_touched(self, tag: Tag) -> Bool {
  any id in 0..@is_touched.size {
    @is_touched[id] and chunk_with_id(@original, @added, id).tag == tag
  }
}

// Whether no step has taken away a chunk that an earlier one added.
pub spec fn Workbench.keeps_new_chunks(self) -> Bool {
  every id in @original.size..@exits.size { @exits[id] is none }
}

// Whether no step has been made on this tree.
pub spec fn Workbench.is_fresh(self) -> Bool {
  @tree() == @original and @added.size == 0 and every id in 0..@original.size {
    @entries[id].id == id and @exits[id] is none and not @is_touched[id]
  }
}

// Whether a draft has the tree as it stands, where its chunks came from, how the others left, and
// the changed tags.
pub spec fn Workbench.has_draft(self, draft: Draft) -> Bool {
  draft.tree == @tree()
    and is_nested(draft.tree)
    and edits.accounts_for(draft, @original)
    and draft.exits == @exits[..@original.size]
    and every tag: Tag { draft.changed.has(tag) == @changes(tag) }
}
