// Makes one insertion, move, replacement or removal.
part of editor

spec fn drops_moved_chunk(outcome: Outcome, original: [Chunk], request: Edit) -> Bool {
  request is :move(path, _)
    and path.position(original) is some(origin)
    and is_listed_as_dropped(outcome.notices, origin)
}

fn make_edit(tree: [Chunk], known: Set<Tag>, request: Edit) -> Outcome {
  proved require is_nested(tree) and is_nested(request.new_chunks())
  claim if succeeds { is_sound(result, tree, known) }
  claim is_locked(tree, known) == (fails Refusal.locked(_))
  claim if fails Refusal.locked(path) {
    path.position(tree) is some(at) and tree[at].is_required and not known.has(tree[at].tag)
  }

  claim if succeeds { result == settle(tree, request.draft(tree), known) }
  claim if succeeds {
    draft = request.draft(tree)
    is_outcome(result, tree, known, draft, staleness.effects_of(draft.changed, draft.tree, known))
  }

  claim if succeeds { has_each(result.tree, request.new_chunks()) } by {
    edits.new_chunks_are_drafted(request, tree, request.draft(tree))
    new_chunks_survive(request.draft(tree).tree, result.tree, known, request.new_chunks())
  }

  // A chunk that's moved arrives, so the groups that it enters really do change.
  claim if succeeds { not drops_moved_chunk(result, tree, request) }

  claim if fails Refusal.would_lose(loss) {
    draft = request.draft(tree)
    is_true_loss(loss, tree, known, draft, staleness.effects_of(draft.changed, draft.tree, known))
  }

  // There are no other reasons to refuse an edit.
  spec is_allowed = not is_locked(tree, known)
    and request.is_possible(tree)
    and every chunk in request.new_chunks() { known.has(chunk.tag) }
  claim is_allowed == (succeeds or fails Refusal.would_lose(_) or fails Refusal.stale_move(_))
  claim if is_allowed {
    succeeds
      == (settle(tree, request.draft(tree), known) returns settled
        and not drops_moved_chunk(settled, tree, request))
  }

  check_unlocked(tree, known)
  check_additions(request, known)

  outcome = settle(tree, request.draft(tree), known)

  // Such a move would only be a removal, and would drop chunks for a group that it never entered.
  if request is :move(path, _) and outcome.why_dropped(path.find(tree)) is not none {
    fail Refusal.stale_move(path)
  }

  outcome
}
