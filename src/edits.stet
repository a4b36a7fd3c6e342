// Makes the change that was asked for and no other, and says which tags it changed.
import ./chunk_paths { ChunkPath }
import ./chunks { Chunk, Tag, end_of }

pub type Edit = | remove(ChunkPath)

// An edited tree that still has its stale chunks.
pub data Draft {
  tree: List<Chunk> = [],
  origins: List<Size?> = [],  // each chunk's position before the edit, or none if it's new
  changed: List<Tag>,
}

// Appends a run of the original tree's chunks.
fn Draft.carry(edit self, original: [Chunk], start: Size, end: Size) {
  for at in start..end {
    @tree.push(original[at])
    @origins.push(at)
  }
}

// A place for a chunk: just before position `at`, inside `depth` groups.
data Slot { at: Size, depth: Size }

fn slot_of(tree: [Chunk], at: Size) -> Slot { Slot { at, depth: tree[at].depth } }

fn groups_around(tree: [Chunk], slot: Slot) -> List<Size> {
  var groups = List<Size>(), depth = slot.depth
  for at in reverse 0..slot.at {
    if tree[at].depth < depth {
      groups.push(at)
      depth = tree[at].depth
    }
  }

  groups
}

fn tags_around(tree: [Chunk], slot: Slot) -> List<Tag> {
  groups_around(tree, slot).map(group => tree[group].tag)
}

fn tags_of(chunks: [Chunk]) -> List<Tag> { chunks.map(chunk => chunk.tag) }

fn remove(tree: [Chunk], start: Size) -> Draft {
  end = end_of(tree, start)
  var draft = Draft { changed: tags_of(tree[start..end]) + tags_around(tree, slot_of(tree, start)) }
  draft.carry(tree, 0, start)
  draft.carry(tree, end, tree.size)
  draft
}

pub fn Edit.draft(self, tree: [Chunk]) -> Draft {
  match self {
    :remove(path) => remove(tree, path.find(tree))
  }
}
