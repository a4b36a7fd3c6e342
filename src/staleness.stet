// Follows a change through a tree's dependencies, to find the chunks that can't be carried over.
import graph
import ./chunks { Chunk, Tag, parents_of }

// Something that follows from an edit. A chunk is named by its position in the edited tree.
pub type Effect =
  | tag_affected(Tag)     // whatever depends on this tag is stale
  | chunk_affected(Size)  // this chunk, or one inside it, is stale or dropped
  | dropped(Size)

// Returns the positions of the chunks that depend on each tag.
fn dependents_by_tag(tree: [Chunk]) -> Map<Tag, List<Size>> {
  var dependents = Map<Tag, List<Size>>()
  for at, chunk in tree {
    for tag in chunk.depends_on { dependents.get_or_insert(tag, []).push(at) }
  }

  dependents
}

// Returns the positions of each chunk's children.
fn children_of(parents: [Size?]) -> List<List<Size>> {
  var children = List.filled(parents.size, List<Size>())
  for at, parent in parents {
    if parent is some(group) { children[group].push(at) }
  }

  children
}

// A familiar chunk is its owner's to bring up to date, so it stays even when it's stale.
fn when_stale(chunk: Chunk, at: Size, known: Set<Tag>) -> Effect {
  if known.has(chunk.tag) { :chunk_affected(at) } else { :dropped(at) }
}

// Returns all that follows from a change to some tags, with each effect after its cause.
pub fn effects_of(changed: [Tag], tree: [Chunk], known: Set<Tag>) -> Set<Effect> {
  dependents = dependents_by_tag(tree)
  parents = parents_of(tree)
  children = children_of(parents)
  graph.reachable(changed.map(tag => Effect.tag_affected(tag)), effect => match effect {
    :tag_affected(tag) => {
      stale = dependents.get(tag) else return []
      stale.map(at => when_stale(tree[at], at, known))
    }
    :chunk_affected(at) => {
      group = parents[at] else return [:tag_affected(tree[at].tag)]
      [:tag_affected(tree[at].tag), :chunk_affected(group)]
    }
    :dropped(at) => children[at].map(child => Effect.dropped(child)) + [:chunk_affected(at)]
  })
}

// Returns the dependency that a chunk was dropped for, or none if it was dropped with its group.
pub fn cause_of_drop(effects: Set<Effect>, tree: [Chunk], at: Size) -> Tag? {
  dropped = effects.position(:dropped(at)) else panic("only a dropped chunk has a cause")
  tree[at].depends_on.first_where(tag => {
    effects.position(:tag_affected(tag)) is some(affected) and affected < dropped
  })
}
