// Facts about the chunks that survive an edit, each by induction on their count.
part of editor

proof fn familiar_chunks_survive(draft: Draft, effects: Set<Effect>, known: Set<Tag>, count: Size) {
  require count <= draft.tree.size
  require every at, chunk in draft.tree { not (known.has(chunk.tag) and effects.has(:dropped(at))) }
  claim familiar(survivors(draft, effects, count), known) == familiar(draft.tree[..count], known)

  if count > 0 { familiar_chunks_survive(draft, effects, known, count - 1) }
}

proof fn survivors_are_fresh(draft: Draft, effects: Set<Effect>, known: Set<Tag>, count: Size) {
  require count <= draft.tree.size,
    staleness.are_complete(effects, draft.changed, draft.tree, known)
  claim every chunk in survivors(draft, effects, count) {
    known.has(chunk.tag) or not chunk.depends_on.any(tag => effects.has(:tag_affected(tag)))
  }

  if count > 0 { survivors_are_fresh(draft, effects, known, count - 1) }
}

proof fn all_survive(draft: Draft, effects: Set<Effect>, count: Size) {
  require count <= draft.tree.size
  claim if effects.is_empty() { survivors(draft, effects, count) == draft.tree[..count] }

  if count > 0 { all_survive(draft, effects, count - 1) }
}
