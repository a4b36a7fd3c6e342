// Turns a draft into an outcome, or refuses if that would lose a familiar chunk.
part of editor

fn drop_stale(draft: Draft, effects: Set<Effect>) -> Outcome {
  proved require staleness.explain_drops(effects, draft.tree)
  claim result.tree == survivors(draft, effects, draft.tree.size)
  claim lists_effects(result.notices, draft, effects, draft.tree.size)
  claim result.tree.size + result.notices.count(listed => listed.is_drop()) == draft.tree.size

  var outcome = Outcome {}
  for at, chunk in draft.tree {
    invariant lists_effects(outcome.notices, draft, effects, at)

    if effects.has(:dropped(at)) {
      origin = draft.origins[at] else panic("a new chunk is familiar, so it's never dropped")
      fate: Fate = match staleness.cause_of_drop(effects, draft.tree, at) {
        some(tag) => :dropped_for(tag)
        none => :in_stale_group
      }

      outcome.notices.push(Notice { origin, fate })
    } else {
      outcome.tree.push(chunk)
      if effects.has(:left_stale(at)) and draft.origins[at] is some(origin) {
        cause = staleness.cause_of_staleness(effects, draft.tree, at)
        outcome.notices.push(Notice { origin, fate: :stale_for(cause) })
      }
    }
  }

  outcome
}

// Returns a line for each unfamiliar chunk that was taken away with a removed or replaced group.
fn lost_contents(original: [Chunk], draft: Draft, known: Set<Tag>) -> List<Notice> {
  proved require draft.exits.size == original.size
  claim has_no_repeats(result)
  claim every listed: Notice {
    result.has(listed) == is_lost_content(listed, original, known, draft)
  }

  var notices = List<Notice>()
  for origin, exit in draft.exits {
    invariant every listed: Notice {
      notices.has(listed)
        == (listed.origin < origin and is_lost_content(listed, original, known, draft))
    }

    fate: Fate = match exit {
      some(:with_removed_group) => :in_removed_group
      some(:with_replaced_group) => :in_replaced_group
      some(:by_own_path | :left_behind) | none => continue
    }

    if not known.has(original[origin].tag) { notices.push(Notice { origin, fate }) }
  }

  notices
}

// Adds those lines to the ones that `drop_stale` made, and puts them all in the original's order.
fn complete_list(edit notices: List<Notice>, original: [Chunk], draft: Draft, known: Set<Tag>) {
  proved require edits.accounts_for(draft, original) and has_no_repeats(notices)
  proved require every listed in notices {
    listed.origin < original.size and draft.has_origin(listed.origin)
  }

  claim is_in_file_order(notices) and adds_contents(notices, old notices, original, known, draft)

  notices.append(lost_contents(original, draft, known))
  notices.sort_by(listed => listed.origin)
}

// The user has only the original file, so a chunk that's in it is named by its path there.
fn path_for_user(original: [Chunk], draft: Draft, at: Size) -> ChunkPath {
  proved require is_nested(original) and is_nested(draft.tree)
  claim is_path_for(result, original, draft, at)

  origin = draft.origins[at] else return Names(draft.tree).path(at)
  Names(original).path(origin)
}

fn explain_loss(original: [Chunk], draft: Draft, effects: Set<Effect>, at: Size) -> Loss {
  proved require is_nested(original) and is_nested(draft.tree)
  proved require staleness.explain_drops(effects, draft.tree)
  claim explains(result, original, draft, effects, at)

  dropped_groups = draft.groups_around(at).filter(group => effects.has(:dropped(group)))
  outermost = dropped_groups.min() else panic("a familiar chunk is only dropped with a group")
  cause = staleness.cause_of_drop(effects, draft.tree, outermost)
    else panic("no group around the outermost is dropped")
  prove every other: Size {
    if is_dropped_around(draft.tree, effects, other, at) { other >= outermost }
  }

  Loss {
    chunk: path_for_user(original, draft, at),
    group: path_for_user(original, draft, outermost),
    cause,
  }
}

// Every job ends here, so the rules for what's kept and what's listed are the same for all of them.
fn settle(original: [Chunk], draft: Draft, known: Set<Tag>) -> Outcome {
  proved require is_nested(original)
    and is_nested(draft.tree)
    and edits.accounts_for(draft, original)
  spec stale = staleness.effects_of(draft.changed, draft.tree, known)
  claim if succeeds { is_outcome(result, original, known, draft, stale) }

  // The same, for a caller's claims that don't call `effects_of`, and so can't suppose it returns.
  claim if succeeds {
    any effects: Set<Effect> { follows_rules(result, original, known, draft, effects) }
  }

  claim if succeeds { is_nested(result.tree) and is_in_file_order(result.notices) }
  claim if succeeds {
    every listed in result.notices { fits_its_chunk(listed, original, known) }
  }

  // It's refused only if a familiar chunk would be dropped.
  claim fails == any at, chunk in draft.tree { known.has(chunk.tag) and stale.has(:dropped(at)) }
  claim succeeds
    or (fails Refusal.would_lose(loss) and is_true_loss(loss, original, known, draft, stale))

  // No familiar chunk is lost, altered or reordered.
  claim if succeeds { familiar(result.tree, known) == familiar(draft.tree, known) }

  // No unfamiliar chunk that's kept depends on a tag that changed.
  claim if succeeds {
    every chunk in result.tree {
      known.has(chunk.tag) or not chunk.depends_on.any(tag => draft.changed.has(tag))
    }
  }

  // Nor does it depend on a tag whose chunks were altered by dropping others.
  claim if succeeds { has_nothing_stale(draft.tree, result.tree, known) }

  // If nothing changed, nothing is dropped.
  claim if draft.changed.is_empty() { succeeds and result.tree == draft.tree }
  claim if draft.changed.is_empty() {
    succeeds and every listed in result.notices { went_with_its_group(listed, draft) }
  }

  effects = staleness.effects_of(draft.changed, draft.tree, known)
  proof staleness.drops_have_causes(effects, draft.changed, draft.tree, known)
  for at, chunk in draft.tree {
    if known.has(chunk.tag) and effects.has(:dropped(at)) {
      fail Refusal.would_lose(explain_loss(original, draft, effects, at))
    }
  }

  proof familiar_chunks_survive(draft, effects, known, draft.tree.size)
  proof survivors_are_fresh(draft, effects, known, draft.tree.size)
  proof survivors_stay_nested(draft, effects, known, draft.tree.size)
  prove every tag: Tag {
    if not effects.has(:tag_affected(tag)) {
      tagged(survivors(draft, effects, draft.tree.size), tag) == tagged(draft.tree, tag)
        and homes(survivors(draft, effects, draft.tree.size), tag) == homes(draft.tree, tag)
    }
  } by {
    unaffected_tags_survive(draft, effects, known, tag)
  }

  proof all_survive(draft, effects, draft.tree.size)
  var outcome = drop_stale(draft, effects)
  spec stale_lines = outcome.notices
  proof lines_fit_their_chunks(stale_lines, original, known, draft, effects)
  complete_list(edit outcome.notices, original, draft, known)
  prove every origin in 0..original.size {
    has_right_lines(outcome.notices, original, known, draft, effects, origin)
  } by {
    each_chunk_has_right_lines(
      outcome.notices,
      stale_lines,
      original,
      known,
      draft,
      effects,
      Size(origin),
    )
  }

  outcome
}
