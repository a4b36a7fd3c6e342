// Why an extraction keeps the rules.
part of editor

proof fn survivors_come_from_the_draft(draft: Draft, effects: Set<Effect>, count: Size) {
  require 0 < count <= draft.tree.size

  spec kept = survivors(draft, effects, count)
  claim if not effects.has(:dropped(0)) {
    kept.size > 0 and kept[0] == draft.tree[0] and every n in 1..kept.size {
      any at in 1..count { kept[n] == draft.tree[at] }
    }
  }

  if count > 1 { survivors_come_from_the_draft(draft, effects, count - 1) }
}

proof fn survivors_are_from_inside(draft: Draft, effects: Set<Effect>, tree: [Chunk], start: Int) {
  require edits.is_extraction(draft, tree, start)

  spec kept = survivors(draft, effects, draft.tree.size)
  claim if not effects.has(:dropped(0)) { has_nothing_from_outside(kept, tree, start) }

  survivors_come_from_the_draft(draft, effects, draft.tree.size)
}

spec fn drops_first(notices: [Notice], start: Int) -> Bool {
  notices.size > 0 and notices[0].origin == start and notices[0].fate is :dropped_for(_)
}

// The chunks keep their order, so the list needs no sorting, and the first chunk's line comes
// first.
proof fn lines_of_an_extraction(
  notices: [Notice],
  draft: Draft,
  effects: Set<Effect>,
  tree: [Chunk],
  start: Int,
) {
  require edits.is_extraction(draft, tree, start), staleness.explain_drops(effects, draft.tree)
  require lists_effects(notices, draft, effects, draft.tree.size)
  require not (effects.has(:dropped(0)) and effects.has(:left_stale(0)))
  claim is_in_file_order(notices)
  claim drops_first(notices, start) == effects.has(:dropped(0))
  claim if notices.size > 0 and notices[0].origin == start {
    is_fate(notices[0].fate, draft, effects, 0)
  }
}
