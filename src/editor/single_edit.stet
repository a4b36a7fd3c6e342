// Makes one insertion, move, replacement or removal.
part of editor

// Adds the unfamiliar chunks inside `group` to a list.
fn list_contents(
  edit notices: List<Notice>,
  tree: [Chunk],
  known: Set<Tag>,
  group: Size,
  fate: Fate,
) {
  proved require group < tree.size and fate is :in_removed_group | :in_replaced_group
  spec end = subtree_end(tree, group)
  claim every listed: Notice {
    notices.has(listed)
      == ((old notices).has(listed)
        or (listed.fate == fate
          and group < listed.origin < end
          and not known.has(tree[listed.origin].tag)))
  }

  claim if has_no_repeats(old notices)
      and every listed in old notices { not (group < listed.origin < end) } {
    has_no_repeats(notices)
  }

  var contents = List<Notice>()
  for origin in group + 1..end_of(tree, group) {
    if not known.has(tree[origin].tag) { contents.push(Notice { origin, fate }) }
  }

  notices.append(contents)
}

fn make_edit(tree: [Chunk], known: Set<Tag>, request: Edit) -> Outcome {
  proved require is_nested(tree) and is_nested(request.new_chunks())
  claim if succeeds { is_nested(result.tree) }
  claim is_locked(tree, known) == (fails Refusal.locked(_))
  claim if fails Refusal.locked(path) {
    path.position(tree) is some(at) and tree[at].is_required and not known.has(tree[at].tag)
  }

  claim if succeeds {
    settled = settle(tree, request.draft(tree), known)
    result.tree == settled.tree and agree_on_staleness(result.notices, settled.notices)
  }

  // This doesn't go by the rules for what an edit changes. It just compares the two files.
  claim if succeeds { has_nothing_stale(tree, result.tree, known) }

  claim if succeeds {
    every listed in result.notices {
      fits_its_chunk(listed, tree, known) and fits_the_edit(listed, tree, request)
    }
  }

  claim if succeeds {
    has_no_repeats(result.notices) and is_in_file_order(result.notices)
  }

  // However an unfamiliar chunk is lost, it's listed, unless it was named. No other is.
  claim if succeeds {
    draft = request.draft(tree)
    effects = staleness.effects_of(draft.changed, draft.tree, known)
    every at, chunk in tree {
      is_listed_as_dropped(result.notices, at)
        == not (known.has(chunk.tag) or is_kept(draft, effects, at) or is_named(request, tree, at))
    }
  }

  // Just the familiar chunks that are carried over, and whose dependencies the change has reached,
  // are listed as stale.
  claim if succeeds {
    draft = request.draft(tree)
    effects = staleness.effects_of(draft.changed, draft.tree, known)
    every at, chunk in tree {
      is_listed_as_stale(result.notices, at)
        == (known.has(chunk.tag)
          and is_kept(draft, effects, at)
          and any tag in chunk.depends_on { effects.has(:tag_affected(tag)) })
    }
  }

  claim if succeeds { has_each(result.tree, request.new_chunks()) } by {
    edits.new_chunks_are_drafted(request, tree, request.draft(tree))
    new_chunks_survive(request.draft(tree).tree, result.tree, known, request.new_chunks())
  }

  // A chunk that's moved arrives, so the groups that it enters really do change.
  claim if succeeds { not drops_moved_chunk(result, tree, request) }

  claim if fails Refusal.would_lose(loss) {
    draft = request.draft(tree)
    is_true_loss(loss, tree, known, draft, staleness.effects_of(draft.changed, draft.tree, known))
  }

  // There are no other reasons to refuse an edit.
  spec is_allowed = not is_locked(tree, known)
    and request.is_possible(tree)
    and every chunk in request.new_chunks() { known.has(chunk.tag) }
  claim is_allowed == (succeeds or fails Refusal.would_lose(_) or fails Refusal.stale_move(_))
  claim if is_allowed {
    succeeds
      == (settle(tree, request.draft(tree), known) returns settled
        and not drops_moved_chunk(settled, tree, request))
  }

  check_unlocked(tree, known)
  check_additions(request, known)

  var outcome = settle(tree, request.draft(tree), known)
  spec by_rules = outcome.notices
  match request {
    :insert(_, _) => {}
    :remove(path) =>
      list_contents(edit outcome.notices, tree, known, path.find(tree), :in_removed_group)
    :replace(path, _) =>
      list_contents(edit outcome.notices, tree, known, path.find(tree), :in_replaced_group)
    :move(path, _) => {
      // Such a move would only be a removal, and would drop chunks for a group that it never
      // entered.
      moved = path.find(tree)
      if outcome.notices.any(listed => listed.origin == moved and listed.is_drop()) {
        fail Refusal.stale_move(path)
      }
    }
  }

  outcome.notices = in_file_order(outcome.notices)
  prove adds_contents(outcome.notices, by_rules, tree, known, request)
  proof what_contents_add(outcome.notices, by_rules, tree, known, request)
  outcome
}
