// Makes a file of one chunk. That isn't an `Edit`, so that it can't be a step in a script.
part of editor

// Whether the first chunk of `now` is the one at `start`, at the top level, and each of the others
// is inside it and was before. This doesn't go by the rules. It just compares the two files.
spec fn has_nothing_from_outside(now: [Chunk], was: [Chunk], start: Int) -> Bool {
  0 <= start < was.size
    and now.size > 0
    and edits.is_shifted(now[0], was[start], -was[start].depth)
    and every chunk in now[1..] {
      any at in start + 1..subtree_end(was, start) {
        edits.is_shifted(chunk, was[at], -was[start].depth)
      }
    }
}

fn extract(tree: [Chunk], known: Set<Tag>, path: ChunkPath) -> Outcome {
  proved require is_nested(tree)
  claim if succeeds { is_sound(result, tree, known) }
  claim if succeeds {
    path.position(tree) is some(start) and has_nothing_from_outside(result.tree, tree, start)
  }

  // Nothing outside the chunk gets a line.
  claim if succeeds and path.position(tree) is some(start) {
    every listed in result.notices { start <= listed.origin < subtree_end(tree, start) }
  }

  // What's inside it is kept, dropped and listed as by any edit.
  claim if succeeds and path.position(tree) is some(start) {
    draft = edits.draft_extraction(tree, start)
    effects = staleness.effects_of(draft.changed, draft.tree, known)
    is_outcome(result, tree, known, draft, effects)
      and familiar(result.tree, known) == familiar(draft.tree, known)
  }

  // A file's only top-level chunk gives the same file.
  claim if path.position(tree) == 0
      and subtree_end(tree, 0) == tree.size
      and not is_locked(tree, known) {
    succeeds and result.tree == tree and result.notices.is_empty()
  }

  // There are no other reasons to refuse it.
  claim is_locked(tree, known) == (fails Refusal.locked(_))
  claim if not is_locked(tree, known) and path.position(tree) is some(start) {
    draft = edits.draft_extraction(tree, start)
    effects = staleness.effects_of(draft.changed, draft.tree, known)
    succeeds == ((settle(tree, draft, known) succeeds) and not effects.has(:dropped(0)))
      and (if fails Refusal.would_lose(loss) { is_true_loss(loss, tree, known, draft, effects) })
      and if fails Refusal.stale_extraction(_, cause) {
        staleness.is_cause(effects, draft.tree, 0, cause)
      }
  }

  check_unlocked(tree, known)

  start = path.find(tree)
  draft = edits.draft_extraction(tree, start)
  outcome = settle(tree, draft, known)
  prove every effects: Set<Effect> {
    if follows_rules(outcome, tree, known, draft, effects) {
      is_first_line_right(outcome.notices, draft, effects, start)
        and (effects.has(:dropped(0)) or has_nothing_from_outside(outcome.tree, tree, start))
    }
  } by {
    survivors_are_from_inside(draft, effects, tree, start)
    line_of_the_extracted_chunk(outcome.notices, tree, known, draft, effects, start)
  }

  // The new file would be empty. No group is around the chunk, so only a dependency can drop it.
  if outcome.why_dropped(start) is some(:dropped_for(cause)) {
    fail Refusal.stale_extraction(path, cause)
  }

  outcome
}
