// Turns a draft into an outcome, or refuses if that would lose a familiar chunk.
part of editor

fn drop_stale(draft: Draft, effects: Set<Effect>) -> Outcome {
  proved require staleness.explain_drops(effects, draft.tree)
  claim is_outcome(result, draft, effects)

  var outcome = Outcome {}
  for at, chunk in draft.tree {
    invariant lists_effects(outcome.notices, draft, effects, at)

    if effects.has(:dropped(at)) {
      origin = draft.origins[at] else panic("a new chunk is familiar, so it's never dropped")
      fate: Fate = match staleness.cause_of_drop(effects, draft.tree, at) {
        some(tag) => :dropped_for(tag)
        none => :in_stale_group
      }

      outcome.notices.push(Notice { origin, fate })
    } else {
      outcome.tree.push(chunk)
      if effects.has(:left_stale(at)) and draft.origins[at] is some(origin) {
        cause = staleness.cause_of_staleness(effects, draft.tree, at)
        outcome.notices.push(Notice { origin, fate: :stale_for(cause) })
      }
    }
  }

  outcome
}

// The user has only the original file, so a chunk that's in it is named by its path there.
fn path_for_user(original: [Chunk], draft: Draft, at: Size) -> ChunkPath {
  proved require is_nested(original) and is_nested(draft.tree)
  claim is_path_for(result, original, draft, at)

  origin = draft.origins[at] else return Names(draft.tree).path(at)
  Names(original).path(origin)
}

fn explain_loss(original: [Chunk], draft: Draft, effects: Set<Effect>, at: Size) -> Loss {
  proved require is_nested(original) and is_nested(draft.tree)
  proved require staleness.explain_drops(effects, draft.tree)
  claim explains(result, original, draft, effects, at)

  dropped_groups = draft.groups_around(at).filter(group => effects.has(:dropped(group)))
  outermost = dropped_groups.min() else panic("a familiar chunk is only dropped with a group")
  cause = staleness.cause_of_drop(effects, draft.tree, outermost)
    else panic("no group around the outermost is dropped")
  Loss {
    chunk: path_for_user(original, draft, at),
    group: path_for_user(original, draft, outermost),
    cause,
  }
}

fn settle(original: [Chunk], draft: Draft, known: Set<Tag>) -> Outcome {
  proved require is_nested(original) and is_nested(draft.tree)
  claim if succeeds {
    is_outcome(result, draft, staleness.effects_of(draft.changed, draft.tree, known))
  }

  // The same, for a caller's claims that don't call `effects_of`, and so can't suppose it returns.
  claim if succeeds {
    any effects: Set<Effect> { follows_rules(result, draft, known, effects) }
  }

  claim if succeeds { is_nested(result.tree) }

  // It's refused only if a familiar chunk would be dropped.
  spec stale = staleness.effects_of(draft.changed, draft.tree, known)
  claim fails == any at, chunk in draft.tree { known.has(chunk.tag) and stale.has(:dropped(at)) }
  claim succeeds
    or (fails Refusal.would_lose(loss) and is_true_loss(loss, original, known, draft, stale))

  // No familiar chunk is lost, altered or reordered.
  claim if succeeds { familiar(result.tree, known) == familiar(draft.tree, known) }

  // No unfamiliar chunk that's kept depends on a tag that changed.
  claim if succeeds {
    every chunk in result.tree {
      known.has(chunk.tag) or not chunk.depends_on.any(tag => draft.changed.has(tag))
    }
  }

  // Nor does it depend on a tag whose chunks were altered by dropping others.
  claim if succeeds { has_nothing_stale(draft.tree, result.tree, known) }

  claim if succeeds and edits.traces_back(draft, original) {
    has_no_repeats(result.notices) and every listed in result.notices {
      fits_its_chunk(listed, original, known) and draft.has_origin(listed.origin)
    }
  } by {
    lines_fit_their_chunks(result.notices, original, known, draft, stale)
  }

  claim every origin in 0..original.size {
    if succeeds and edits.traces_back(draft, original) {
      has_right_lines(result.notices, original, known, draft, stale, origin)
    }
  } by {
    carried_chunks_have_right_lines(result.notices, original, known, draft, stale, origin)
  }

  claim if succeeds {
    every listed in result.notices { listed.fate is not :in_removed_group | :in_replaced_group }
  }

  // If nothing changed, nothing is dropped.
  claim if draft.changed.is_empty() { succeeds and result.tree == draft.tree }
  claim if draft.changed.is_empty() { succeeds and result.notices.is_empty() }

  effects = staleness.effects_of(draft.changed, draft.tree, known)
  proof staleness.drops_have_causes(effects, draft.changed, draft.tree, known)
  for at, chunk in draft.tree {
    if known.has(chunk.tag) and effects.has(:dropped(at)) {
      fail Refusal.would_lose(explain_loss(original, draft, effects, at))
    }
  }

  proof familiar_chunks_survive(draft, effects, known, draft.tree.size)
  proof survivors_are_fresh(draft, effects, known, draft.tree.size)
  proof survivors_stay_nested(draft, effects, known, draft.tree.size)
  prove every tag: Tag {
    if not effects.has(:tag_affected(tag)) {
      tagged(survivors(draft, effects, draft.tree.size), tag) == tagged(draft.tree, tag)
        and homes(survivors(draft, effects, draft.tree.size), tag) == homes(draft.tree, tag)
    }
  } by {
    unaffected_tags_survive(draft, effects, known, tag)
  }

  proof all_survive(draft, effects, draft.tree.size)
  drop_stale(draft, effects)
}
