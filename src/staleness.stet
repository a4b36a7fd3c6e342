// Follows a change through a tree's dependencies, to find the chunks that it makes stale.
import ./chunks { Chunk, Tag, is_parent, parents_of }

// Something that follows from an edit. A chunk is named by its position in the edited tree.
pub type Effect =
  | tag_affected(Tag)     // whatever depends on this tag is stale
  | chunk_affected(Size)  // this chunk, or one inside it, is stale or dropped
  | dropped(Size)
  | left_stale(Size)  // this chunk is stale, but familiar

// The rules: whether one effect leads directly to another.
pub spec fn leads_to(tree: [Chunk], known: Set<Tag>, cause: Effect, effect: Effect) -> Bool {
  match (cause, effect) {
    // A stale chunk is dropped if it's unfamiliar. A familiar one stays, for its owner to update.
    (:tag_affected(tag), :dropped(at)) => depends(tree, at, tag) and not known.has(tree[at].tag)
    (:tag_affected(tag), :left_stale(at)) => depends(tree, at, tag) and known.has(tree[at].tag)
    (:tag_affected(tag), :chunk_affected(at)) => depends(tree, at, tag) and known.has(tree[at].tag)
    (:dropped(group), :dropped(at)) => is_parent(tree, group, at)
    (:dropped(at), :chunk_affected(same)) => at == same and at < tree.size
    (:chunk_affected(at), :chunk_affected(group)) => is_parent(tree, group, at)
    (:chunk_affected(at), :tag_affected(tag)) => at < tree.size and tree[at].tag == tag
    else => false
  }
}

spec fn depends(tree: [Chunk], at: Size, tag: Tag) -> Bool {
  at < tree.size and tree[at].depends_on.has(tag)
}

// Each effect is a change, or follows from an earlier effect. So a chain leads to it from a change.
pub spec fn are_all_caused(
  effects: Set<Effect>,
  changed: [Tag],
  tree: [Chunk],
  known: Set<Tag>,
) -> Bool {
  every at, effect in effects.keys() {
    (effect is :tag_affected(tag) and changed.has(tag))
      or any earlier in 0..at { leads_to(tree, known, effects.keys()[earlier], effect) }
  }
}

// Nothing that follows from a change is left out.
pub spec fn are_complete(
  effects: Set<Effect>,
  changed: [Tag],
  tree: [Chunk],
  known: Set<Tag>,
) -> Bool {
  changed.all(tag => effects.has(:tag_affected(tag)))
    and every cause in effects.keys() { has_consequences(effects, cause, tree, known) }
}

spec fn has_consequences(
  effects: Set<Effect>,
  cause: Effect,
  tree: [Chunk],
  known: Set<Tag>,
) -> Bool {
  every effect: Effect {
    if leads_to(tree, known, cause, effect) { effects.has(effect) }
  }
}

// Returns the positions of the chunks that depend on each tag.
fn dependents_by_tag(tree: [Chunk]) -> Map<Tag, List<Size>> {
  claim every tag: Tag {
    every at: Size { lists(result, tag, at) == depends(tree, at, tag) }
  }

  var dependents = Map<Tag, List<Size>>()
  for at, chunk in tree { add_dependent(edit dependents, at, chunk.depends_on) }

  dependents
}

spec fn lists(dependents: Map<Tag, List<Size>>, tag: Tag, at: Size) -> Bool {
  dependents.get(tag) is some(positions) and positions.has(at)
}

fn add_dependent(edit dependents: Map<Tag, List<Size>>, at: Size, depends_on: [Tag]) {
  claim every tag: Tag {
    every other: Size {
      lists(dependents, tag, other)
        == (lists(old dependents, tag, other) or (other == at and depends_on.has(tag)))
    }
  }

  for done, dependency in depends_on {
    invariant every tag: Tag {
      every other: Size {
        lists(dependents, tag, other)
          == (lists(old dependents, tag, other) or (other == at and depends_on[..done].has(tag)))
      }
    }

    dependents.get_or_insert(dependency, []).push(at)
  }
}

// Returns the positions of each chunk's children.
fn children_of(parents: [Size?]) -> List<List<Size>> {
  claim result.size == parents.size
  claim every group in 0..parents.size {
    every child: Size {
      result[group].has(child) == (child < parents.size and parents[child] == group)
    }
  }

  var children = List.filled(parents.size, List<Size>())
  for at, parent in parents {
    if parent is some(group) { children[group].push(at) }
  }

  children
}

// A tree, with indexes that let each effect be followed without a search.
type Links {
  tree: [Chunk],
  dependents: Map<Tag, List<Size>>,
  parents: List<Size?>,
  children: List<List<Size>>,
}
  claim @parents.size == @tree.size and @children.size == @tree.size
  claim every tag: Tag {
    every at: Size { lists(@dependents, tag, at) == depends(@tree, at, tag) }
  }
  claim every at in 0..@tree.size {
    every group: Size { (@parents[at] == group) == is_parent(@tree, group, at) }
  }
  claim every group in 0..@tree.size {
    every at: Size { @children[group].has(at) == is_parent(@tree, group, at) }
  }

fn Links.new(tree: [Chunk]) -> Links {
  claim result.tree == tree

  parents = parents_of(tree)
  Links { tree, dependents: dependents_by_tag(tree), children: children_of(parents), parents }
}

fn Links.consequences(self, cause: Effect, known: Set<Tag>) -> List<Effect> {
  claim every effect: Effect { result.has(effect) == leads_to(@tree, known, cause, effect) }

  match cause {
    :tag_affected(tag) => {
      stale = @dependents.get(tag) else return []
      left_stale = stale.filter(at => known.has(@tree[at].tag)).map(at => Effect.left_stale(at))
      prove every at: Size {
        left_stale.has(:left_stale(at)) == (stale.has(at) and known.has(@tree[at].tag))
      }

      left_stale + stale.map(at => if known.has(@tree[at].tag) {
        Effect.chunk_affected(at)
      } else {
        Effect.dropped(at)
      })
    }
    :chunk_affected(at) => {
      group = @parents[at] else return [:tag_affected(@tree[at].tag)]
      [:tag_affected(@tree[at].tag), :chunk_affected(group)]
    }
    :dropped(at) => @children[at].map(child => Effect.dropped(child)) + [:chunk_affected(at)]
    :left_stale(_) => []
  }
}

// Returns all that follows from a change to some tags, with each effect after its cause.
pub fn effects_of(changed: [Tag], tree: [Chunk], known: Set<Tag>) -> Set<Effect> {
  claim are_all_caused(result, changed, tree, known)
  claim are_complete(result, changed, tree, known)
  claim if changed.is_empty() { result.is_empty() }

  links = Links(tree)

  // A Set keeps its order, so it's also the queue of the effects that we haven't followed yet.
  var effects = Set.of(changed.map(tag => Effect.tag_affected(tag))), followed: Size = 0
  while followed < effects.size {
    invariant followed <= effects.size
    invariant every tag in changed { effects.has(:tag_affected(tag)) }
    invariant are_all_caused(effects, changed, tree, known)
    invariant every at in 0..followed { has_consequences(effects, effects.keys()[at], tree, known) }

    next = links.consequences(effects.key_at(followed), known)
    spec before = effects
    effects.extend(next)
    prove effects.size >= before.size
    prove every at in 0..before.size { effects.keys()[at] == before.keys()[at] }
    prove every at in before.size..effects.size { next.has(effects.keys()[at]) }
    prove every at in before.size..effects.size {
      leads_to(tree, known, effects.keys()[followed], effects.keys()[at])
    }

    prove has_consequences(effects, effects.keys()[followed], tree, known)
    followed += 1
  }

  effects
}

// Whether a chunk was dropped for this dependency, or with its group if that's none. The cause has
// to come before the drop, so that a cycle can't be its own cause.
pub spec fn is_cause(effects: Set<Effect>, tree: [Chunk], at: Size, cause: Tag?) -> Bool {
  if cause is some(tag) {
    depends(tree, at, tag) and precedes(effects, :tag_affected(tag), :dropped(at))
  } else {
    any group: Size {
      is_parent(tree, group, at) and precedes(effects, :dropped(group), :dropped(at))
    }
  }
}

// The same, for a familiar chunk that stays.
pub spec fn is_stale_for(effects: Set<Effect>, tree: [Chunk], at: Size, tag: Tag) -> Bool {
  depends(tree, at, tag) and precedes(effects, :tag_affected(tag), :left_stale(at))
}

spec fn precedes(effects: Set<Effect>, first: Effect, second: Effect) -> Bool {
  effects.position(first) is some(earlier)
    and effects.position(second) is some(later)
    and earlier < later
}

// Whether each dropped chunk has some cause.
pub spec fn explain_drops(effects: Set<Effect>, tree: [Chunk]) -> Bool {
  every at: Size {
    if effects.has(:dropped(at)) {
      at < tree.size
        and (is_cause(effects, tree, at, none)
          or any tag in tree[at].depends_on { is_cause(effects, tree, at, tag) })
    }
  }
}

pub proof fn drops_have_causes(
  effects: Set<Effect>,
  changed: [Tag],
  tree: [Chunk],
  known: Set<Tag>,
) {
  require are_all_caused(effects, changed, tree, known)
  claim explain_drops(effects, tree)

  prove every at: Size {
    if effects.has(:dropped(at)) {
      at < tree.size
        and (is_cause(effects, tree, at, none)
          or any tag in tree[at].depends_on { is_cause(effects, tree, at, tag) })
    }
  } by {
    dropped = effects.position(:dropped(at)) else 0
    prove effects.keys()[dropped] == :dropped(at)
  }
}

pub proof fn what_is_left_stale(
  effects: Set<Effect>,
  changed: [Tag],
  tree: [Chunk],
  known: Set<Tag>,
  at: Size,
) {
  require are_all_caused(effects, changed, tree, known), are_complete(effects, changed, tree, known)
  require at < tree.size
  claim effects.has(:left_stale(at))
    == (known.has(tree[at].tag)
      and any tag in tree[at].depends_on { effects.has(:tag_affected(tag)) })

  if effects.position(:left_stale(at)) is some(n) { prove effects.keys()[n] == :left_stale(at) }
  prove every tag in tree[at].depends_on {
    leads_to(tree, known, :tag_affected(tag), :left_stale(at)) == known.has(tree[at].tag)
  }
}

// Returns the dependency that a chunk was dropped for, or none if it was dropped with its group.
pub fn cause_of_drop(effects: Set<Effect>, tree: [Chunk], at: Size) -> Tag? {
  claim if explain_drops(effects, tree) { is_cause(effects, tree, at, result) }

  first_cause(effects, tree[at].depends_on, :dropped(at))
}

// Returns the dependency that a familiar chunk is stale for.
pub fn cause_of_staleness(effects: Set<Effect>, tree: [Chunk], at: Size) -> Tag {
  claim is_stale_for(effects, tree, at, result)

  first_cause(effects, tree[at].depends_on, :left_stale(at))
    else panic("only its own dependencies make a familiar chunk stale")
}

// Returns the first of these tags that the change had reached before it had this effect.
fn first_cause(effects: Set<Effect>, tags: [Tag], effect: Effect) -> Tag? {
  reached = effects.position(effect) else panic("only what happened has a cause")
  tags.first_where(tag => {
    effects.position(:tag_affected(tag)) is some(affected) and affected < reached
  })
}
