// Why an extraction keeps the rules.
part of editor

proof fn survivors_come_from_the_draft(draft: Draft, effects: Set<Effect>, count: Size) {
  require 0 < count <= draft.tree.size

  spec kept = survivors(draft, effects, count)
  claim if not effects.has(:dropped(0)) {
    kept.size > 0 and kept[0] == draft.tree[0] and every n in 1..kept.size {
      any at in 1..count { kept[n] == draft.tree[at] }
    }
  }

  if count > 1 { survivors_come_from_the_draft(draft, effects, count - 1) }
}

proof fn survivors_are_from_inside(draft: Draft, effects: Set<Effect>, tree: [Chunk], start: Int) {
  require edits.is_extraction(draft, tree, start)

  spec kept = survivors(draft, effects, draft.tree.size)
  claim if not effects.has(:dropped(0)) { has_nothing_from_outside(kept, tree, start) }

  survivors_come_from_the_draft(draft, effects, draft.tree.size)
}

// Whether the draft's first chunk, which was at `start`, is listed as dropped just if it's dropped,
// and then for a dependency.
spec fn is_first_line_right(
  notices: [Notice],
  draft: Draft,
  effects: Set<Effect>,
  start: Int,
) -> Bool {
  is_listed_as_dropped(notices, start) == effects.has(:dropped(0)) and every listed in notices {
    if listed.origin == start and listed.is_drop() {
      listed.fate is :dropped_for(tag) and staleness.is_cause(effects, draft.tree, 0, tag)
    }
  }
}

proof fn line_of_the_extracted_chunk(
  notices: [Notice],
  tree: [Chunk],
  known: Set<Tag>,
  draft: Draft,
  effects: Set<Effect>,
  start: Int,
) {
  require edits.is_extraction(draft, tree, start), edits.accounts_for(draft, tree)
  require staleness.are_all_caused(effects, draft.changed, draft.tree, known)
  require is_right_list(notices, tree, known, draft, effects)
  claim is_first_line_right(notices, draft, effects, start)

  prove draft.origins[0] == start and draft.exits[start] is none
  prove has_right_lines(notices, tree, known, draft, effects, start)
  prove is_kept(draft, effects, start) == not effects.has(:dropped(0))

  if effects.position(:dropped(0)) is some(n) {
    prove effects.keys()[n] == :dropped(0)
    prove not known.has(tree[start].tag)
  }
}
