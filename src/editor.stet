// Decides whether an edit is allowed, and which chunks are carried through it.
part editor_steps, extraction, proofs/editor, proofs/extraction, proofs/freshness, proofs/notices

import ./chunk_paths { BadPath, ChunkPath, Names }
import ./chunks {
  Chunk, Tag, depth_limit, end_of, has_each, home_after, homes, is_nested, is_parent, parent_from,
  subtree_end, tagged,
}
import ./edits { Draft, Edit }
import ./job_errors { JobError, Loss, Refusal, at_line, refused }
import ./staleness { Effect }
import ./workbench { Workbench }

// What became of a chunk that the user has to be told about.
pub type Fate =
  | dropped_for(Tag)  // it depends on this tag
  | in_stale_group
  | in_removed_group
  | in_replaced_group
  | stale_for(Tag)  // it depends on this tag, but it's familiar and so it stays

// `origin` is the chunk's position before the edit.
pub data Notice { origin: Size, fate: Fate }

pub fn Notice.is_drop(self) -> Bool { @fate is not :stale_for(_) }

pub data Outcome { tree: List<Chunk> = [], notices: List<Notice> = [] }

pub spec fn is_locked(tree: [Chunk], known: Set<Tag>) -> Bool {
  any chunk in tree { chunk.is_required and not known.has(chunk.tag) }
}

// Whether each unfamiliar chunk in `now` finds all that it depends on just as it was in `was`,
// inside groups with the same tags.
pub spec fn has_nothing_stale(was: [Chunk], now: [Chunk], known: Set<Tag>) -> Bool {
  every chunk in now {
    known.has(chunk.tag) or every tag in chunk.depends_on {
      tagged(now, tag) == tagged(was, tag) and homes(now, tag) == homes(was, tag)
    }
  }
}

// The first `count` chunks of a draft, without those that are dropped.
spec fn survivors(draft: Draft, effects: Set<Effect>, count: Int) -> List<Chunk> {
  if count <= 0 or count > draft.tree.size { return [] }
  earlier = survivors(draft, effects, count - 1)
  if effects.has(:dropped(count - 1)) { earlier } else { earlier + [draft.tree[count - 1]] }
}

// Whether the chunk at `at` in a draft is dropped, or is carried over from the old file stale.
spec fn needs_line(draft: Draft, effects: Set<Effect>, at: Size) -> Bool {
  effects.has(:dropped(at))
    or (effects.has(:left_stale(at)) and at < draft.origins.size and draft.origins[at] is not none)
}

// The positions of the chunks that need a line, among the first `count` of a draft.
spec fn reported(draft: Draft, effects: Set<Effect>, count: Size) -> List<Size> {
  decreases count
  claim every at: Size {
    result.has(at) == (at < count and needs_line(draft, effects, at))
  }

  claim every n, at in result {
    at < count and every earlier in 0..n { result[earlier] < at }
  }

  if count == 0 { return [] }
  earlier = reported(draft, effects, count - 1)
  if needs_line(draft, effects, count - 1) { earlier + [count - 1] } else { earlier }
}

// Whether this is what the rules did to the chunk at `at` in a draft.
spec fn is_fate(fate: Fate, draft: Draft, effects: Set<Effect>, at: Size) -> Bool {
  match fate {
    :dropped_for(tag) => staleness.is_cause(effects, draft.tree, at, tag)
    :in_stale_group => staleness.is_cause(effects, draft.tree, at, none)
    :stale_for(tag) => staleness.is_stale_for(effects, draft.tree, at, tag)
    :in_removed_group | :in_replaced_group => false
  }
}

// Whether the list has each of those chunks once, in order and with a true reason, and no other.
spec fn lists_effects(notices: [Notice], draft: Draft, effects: Set<Effect>, count: Size) -> Bool {
  notices.size == reported(draft, effects, count).size
    and every n, at in reported(draft, effects, count) {
      draft.origins.get(at) is some(origin)
        and origin == notices[n].origin
        and is_fate(notices[n].fate, draft, effects, at)
    }
}

// Whether an outcome has that list, and keeps all the chunks that aren't dropped as they are.
spec fn is_outcome(outcome: Outcome, draft: Draft, effects: Set<Effect>) -> Bool {
  outcome.tree == survivors(draft, effects, draft.tree.size)
    and lists_effects(outcome.notices, draft, effects, draft.tree.size)
    and outcome.tree.size + outcome.notices.count(listed => listed.is_drop()) == draft.tree.size
}

// Whether that's so, and the effects are just those that follow from the draft's changes.
spec fn follows_rules(
  outcome: Outcome,
  draft: Draft,
  known: Set<Tag>,
  effects: Set<Effect>,
) -> Bool {
  is_outcome(outcome, draft, effects)
    and staleness.are_all_caused(effects, draft.changed, draft.tree, known)
    and staleness.are_complete(effects, draft.changed, draft.tree, known)
}

// Whether an entry in the list names a chunk of the original file, calls it dropped just if it's
// unfamiliar, and blames only a dependency that this chunk declares.
spec fn fits_its_chunk(listed: Notice, original: [Chunk], known: Set<Tag>) -> Bool {
  original.get(listed.origin) is some(chunk)
    and listed.is_drop() != known.has(chunk.tag)
    and if listed.fate is :dropped_for(tag) | :stale_for(tag) { chunk.depends_on.has(tag) }
}

// Whether the chunk that was at `origin` is in the new file.
spec fn is_kept(draft: Draft, effects: Set<Effect>, origin: Int) -> Bool {
  any at, source in draft.origins { source == origin and not effects.has(:dropped(at)) }
}

// Whether the chunk at `origin` is the one that the user asked to remove or replace.
spec fn is_named(request: Edit, original: [Chunk], origin: Int) -> Bool {
  request is :remove(path) | :replace(path, _) and path.position(original) == origin
}

spec fn is_listed_as_dropped(notices: [Notice], origin: Int) -> Bool {
  any listed in notices { listed.origin == origin and listed.is_drop() }
}

spec fn is_listed_as_stale(notices: [Notice], origin: Int) -> Bool {
  any listed in notices { listed.origin == origin and listed.fate is :stale_for(_) }
}

spec fn has_no_repeats(notices: [Notice]) -> Bool {
  every n, listed in notices {
    every earlier in 0..n { notices[earlier].origin != listed.origin }
  }
}

// Whether a line that blames a removal or a replacement is for a chunk that went that way.
spec fn fits_the_edit(listed: Notice, original: [Chunk], request: Edit) -> Bool {
  match listed.fate {
    :in_removed_group => request is :remove(_) and request.discards(original, listed.origin)
    :in_replaced_group => request is :replace(_, _) and request.discards(original, listed.origin)
    :dropped_for(_) | :in_stale_group | :stale_for(_) => true
  }
}

spec fn is_in_file_order(notices: [Notice]) -> Bool {
  every n, listed in notices {
    every earlier in 0..n { notices[earlier].origin < listed.origin }
  }
}

// Whether two lists have the same lines, apart from those for a removed or replaced group's
// contents.
spec fn agree_on_staleness(notices: [Notice], others: [Notice]) -> Bool {
  every listed: Notice {
    listed.fate is :in_removed_group | :in_replaced_group
      or notices.has(listed) == others.has(listed)
  }
}

spec fn drops_moved_chunk(outcome: Outcome, original: [Chunk], request: Edit) -> Bool {
  request is :move(path, _) and any listed in outcome.notices {
    path.position(original) == listed.origin and listed.is_drop()
  }
}

fn drop_stale(draft: Draft, effects: Set<Effect>) -> Outcome {
  proved require staleness.explain_drops(effects, draft.tree)
  claim is_outcome(result, draft, effects)

  var outcome = Outcome {}
  for at, chunk in draft.tree {
    invariant lists_effects(outcome.notices, draft, effects, at)

    if effects.has(:dropped(at)) {
      origin = draft.origins[at] else panic("a new chunk is familiar, so it's never dropped")
      fate: Fate = match staleness.cause_of_drop(effects, draft.tree, at) {
        some(tag) => :dropped_for(tag)
        none => :in_stale_group
      }

      outcome.notices.push(Notice { origin, fate })
    } else {
      outcome.tree.push(chunk)
      if effects.has(:left_stale(at)) and draft.origins[at] is some(origin) {
        cause = staleness.cause_of_staleness(effects, draft.tree, at)
        outcome.notices.push(Notice { origin, fate: :stale_for(cause) })
      }
    }
  }

  outcome
}

spec fn familiar(tree: [Chunk], known: Set<Tag>) -> List<Chunk> {
  tree.filter(chunk => known.has(chunk.tag))
}

// Whether a path leads to the chunk at `at` in a draft, by way of the original file if it was
// there.
spec fn is_path_for(path: ChunkPath, original: [Chunk], draft: Draft, at: Size) -> Bool {
  draft.origins.get(at) is some(origin)
    and if origin is none {
      path.position(draft.tree) == at
    } else {
      path.position(original) == origin
    }
}

// The user has only the original file, so a chunk that's in it is named by its path there.
fn path_for_user(original: [Chunk], draft: Draft, at: Size) -> ChunkPath {
  proved require is_nested(original) and is_nested(draft.tree)
  claim is_path_for(result, original, draft, at)

  origin = draft.origins[at] else return Names(draft.tree).path(at)
  Names(original).path(origin)
}

spec fn is_dropped_around(tree: [Chunk], effects: Set<Effect>, group: Size, at: Size) -> Bool {
  at < tree.size
    and edits.is_around(tree, group, at, tree[at].depth)
    and effects.has(:dropped(group))
}

// Whether a loss names the chunk at `at`, the outermost dropped group around it, and a true cause.
spec fn explains(
  loss: Loss,
  original: [Chunk],
  draft: Draft,
  effects: Set<Effect>,
  at: Size,
) -> Bool {
  is_path_for(loss.chunk, original, draft, at) and any group: Size {
    is_path_for(loss.group, original, draft, group)
      and is_dropped_around(draft.tree, effects, group, at)
      and staleness.is_cause(effects, draft.tree, group, loss.cause)
      and every other: Size {
        if is_dropped_around(draft.tree, effects, other, at) { other >= group }
      }
  }
}

// Whether this is why some familiar chunk can't be kept.
spec fn is_true_loss(
  loss: Loss,
  original: [Chunk],
  known: Set<Tag>,
  draft: Draft,
  effects: Set<Effect>,
) -> Bool {
  any at, chunk in draft.tree {
    known.has(chunk.tag) and explains(loss, original, draft, effects, at)
  }
}

fn explain_loss(original: [Chunk], draft: Draft, effects: Set<Effect>, at: Size) -> Loss {
  proved require is_nested(original) and is_nested(draft.tree)
  proved require staleness.explain_drops(effects, draft.tree)
  claim explains(result, original, draft, effects, at)

  dropped_groups = draft.groups_around(at).filter(group => effects.has(:dropped(group)))
  outermost = dropped_groups.min() else panic("a familiar chunk is only dropped with a group")
  cause = staleness.cause_of_drop(effects, draft.tree, outermost)
    else panic("no group around the outermost is dropped")
  Loss {
    chunk: path_for_user(original, draft, at),
    group: path_for_user(original, draft, outermost),
    cause,
  }
}

fn settle(original: [Chunk], draft: Draft, known: Set<Tag>) -> Outcome {
  proved require is_nested(original) and is_nested(draft.tree)
  claim if succeeds {
    is_outcome(result, draft, staleness.effects_of(draft.changed, draft.tree, known))
  }

  // The same, for a caller's claims that don't call `effects_of`, and so can't suppose it returns.
  claim if succeeds {
    any effects: Set<Effect> { follows_rules(result, draft, known, effects) }
  }

  claim if succeeds { is_nested(result.tree) }

  // It's refused only if a familiar chunk would be dropped.
  spec stale = staleness.effects_of(draft.changed, draft.tree, known)
  claim fails == any at, chunk in draft.tree { known.has(chunk.tag) and stale.has(:dropped(at)) }
  claim succeeds
    or (fails Refusal.would_lose(loss) and is_true_loss(loss, original, known, draft, stale))

  // No familiar chunk is lost, altered or reordered.
  claim if succeeds { familiar(result.tree, known) == familiar(draft.tree, known) }

  // No unfamiliar chunk that's kept depends on a tag that changed.
  claim if succeeds {
    every chunk in result.tree {
      known.has(chunk.tag) or not chunk.depends_on.any(tag => draft.changed.has(tag))
    }
  }

  // Nor does it depend on a tag whose chunks were altered by dropping others.
  claim if succeeds { has_nothing_stale(draft.tree, result.tree, known) }

  claim if succeeds and edits.traces_back(draft, original) {
    has_no_repeats(result.notices) and every listed in result.notices {
      fits_its_chunk(listed, original, known) and draft.has_origin(listed.origin)
    }
  } by {
    lines_fit_their_chunks(result.notices, original, known, draft, stale)
  }

  claim every origin in 0..original.size {
    if succeeds and edits.traces_back(draft, original) {
      has_right_lines(result.notices, original, known, draft, stale, origin)
    }
  } by {
    carried_chunks_have_right_lines(result.notices, original, known, draft, stale, origin)
  }

  claim if succeeds {
    every listed in result.notices { listed.fate is not :in_removed_group | :in_replaced_group }
  }

  // If nothing changed, nothing is dropped.
  claim if draft.changed.is_empty() { succeeds and result.tree == draft.tree }
  claim if draft.changed.is_empty() { succeeds and result.notices.is_empty() }

  effects = staleness.effects_of(draft.changed, draft.tree, known)
  proof staleness.drops_have_causes(effects, draft.changed, draft.tree, known)
  for at, chunk in draft.tree {
    if known.has(chunk.tag) and effects.has(:dropped(at)) {
      fail Refusal.would_lose(explain_loss(original, draft, effects, at))
    }
  }

  proof familiar_chunks_survive(draft, effects, known, draft.tree.size)
  proof survivors_are_fresh(draft, effects, known, draft.tree.size)
  proof survivors_stay_nested(draft, effects, known, draft.tree.size)
  prove every tag: Tag {
    if not effects.has(:tag_affected(tag)) {
      tagged(survivors(draft, effects, draft.tree.size), tag) == tagged(draft.tree, tag)
        and homes(survivors(draft, effects, draft.tree.size), tag) == homes(draft.tree, tag)
    }
  } by {
    unaffected_tags_survive(draft, effects, known, tag)
  }

  proof all_survive(draft, effects, draft.tree.size)
  drop_stale(draft, effects)
}

// Adds the unfamiliar chunks inside `group` to a list.
fn list_contents(
  edit notices: List<Notice>,
  tree: [Chunk],
  known: Set<Tag>,
  group: Size,
  fate: Fate,
) {
  proved require group < tree.size and fate is :in_removed_group | :in_replaced_group
  spec end = subtree_end(tree, group)
  claim every listed: Notice {
    notices.has(listed)
      == ((old notices).has(listed)
        or (listed.fate == fate
          and group < listed.origin < end
          and not known.has(tree[listed.origin].tag)))
  }

  claim if has_no_repeats(old notices)
      and every listed in old notices { not (group < listed.origin < end) } {
    has_no_repeats(notices)
  }

  var contents = List<Notice>()
  for origin in group + 1..end_of(tree, group) {
    if not known.has(tree[origin].tag) { contents.push(Notice { origin, fate }) }
  }

  notices.append(contents)
}

fn in_file_order(notices: [Notice]) -> List<Notice> {
  proved require has_no_repeats(notices)
  claim is_in_file_order(result)
  claim every listed: Notice { result.has(listed) == notices.has(listed) }

  notices.sorted_by(listed => listed.origin)
}

fn check_unlocked(tree: [Chunk], known: Set<Tag>) {
  proved require is_nested(tree)

  if tree.find_where(chunk => chunk.is_required and not known.has(chunk.tag)) is some(at) {
    fail Refusal.locked(Names(tree).path(at))
  }
}

// Nothing could tell us whether a new unfamiliar chunk fits this file.
fn check_additions(request: Edit, known: Set<Tag>) {
  if request.new_chunks().first_where(chunk => not known.has(chunk.tag)) is some(chunk) {
    fail Refusal.unfamiliar_addition(chunk.tag)
  }
}

pub fn apply(tree: [Chunk], known: Set<Tag>, request: Edit) -> Outcome {
  proved require is_nested(tree) and is_nested(request.new_chunks())
  claim if succeeds { is_nested(result.tree) }
  claim is_locked(tree, known) == (fails Refusal.locked(_))
  claim if fails Refusal.locked(path) {
    path.position(tree) is some(at) and tree[at].is_required and not known.has(tree[at].tag)
  }

  claim if succeeds {
    settled = settle(tree, request.draft(tree), known)
    result.tree == settled.tree and agree_on_staleness(result.notices, settled.notices)
  }

  // This doesn't go by the rules for what an edit changes. It just compares the two files.
  claim if succeeds { has_nothing_stale(tree, result.tree, known) }

  claim if succeeds {
    every listed in result.notices {
      fits_its_chunk(listed, tree, known) and fits_the_edit(listed, tree, request)
    }
  }

  claim if succeeds {
    has_no_repeats(result.notices) and is_in_file_order(result.notices)
  }

  // However an unfamiliar chunk is lost, it's listed, unless it was named. No other is.
  claim if succeeds {
    draft = request.draft(tree)
    effects = staleness.effects_of(draft.changed, draft.tree, known)
    every at, chunk in tree {
      is_listed_as_dropped(result.notices, at)
        == not (known.has(chunk.tag) or is_kept(draft, effects, at) or is_named(request, tree, at))
    }
  }

  // Just the familiar chunks that are carried over, and whose dependencies the change has reached,
  // are listed as stale.
  claim if succeeds {
    draft = request.draft(tree)
    effects = staleness.effects_of(draft.changed, draft.tree, known)
    every at, chunk in tree {
      is_listed_as_stale(result.notices, at)
        == (known.has(chunk.tag)
          and is_kept(draft, effects, at)
          and any tag in chunk.depends_on { effects.has(:tag_affected(tag)) })
    }
  }

  claim if succeeds { has_each(result.tree, request.new_chunks()) } by {
    edits.new_chunks_are_drafted(request, tree, request.draft(tree))
    new_chunks_survive(request.draft(tree).tree, result.tree, known, request.new_chunks())
  }

  // A chunk that's moved arrives, so the groups that it enters really do change.
  claim if succeeds { not drops_moved_chunk(result, tree, request) }

  claim if fails Refusal.would_lose(loss) {
    draft = request.draft(tree)
    is_true_loss(loss, tree, known, draft, staleness.effects_of(draft.changed, draft.tree, known))
  }

  // There are no other reasons to refuse an edit.
  spec is_allowed = not is_locked(tree, known)
    and request.is_possible(tree)
    and every chunk in request.new_chunks() { known.has(chunk.tag) }
  claim is_allowed == (succeeds or fails Refusal.would_lose(_) or fails Refusal.stale_move(_))
  claim if is_allowed {
    succeeds
      == (settle(tree, request.draft(tree), known) returns settled
        and not drops_moved_chunk(settled, tree, request))
  }

  check_unlocked(tree, known)
  check_additions(request, known)

  var outcome = settle(tree, request.draft(tree), known)
  spec by_rules = outcome.notices
  match request {
    :insert(_, _) => {}
    :remove(path) =>
      list_contents(edit outcome.notices, tree, known, path.find(tree), :in_removed_group)
    :replace(path, _) =>
      list_contents(edit outcome.notices, tree, known, path.find(tree), :in_replaced_group)
    :move(path, _) => {
      // Such a move would only be a removal, and would drop chunks for a group that it never
      // entered.
      moved = path.find(tree)
      if outcome.notices.any(listed => listed.origin == moved and listed.is_drop()) {
        fail Refusal.stale_move(path)
      }
    }
  }

  outcome.notices = in_file_order(outcome.notices)
  prove adds_contents(outcome.notices, by_rules, tree, known, request)
  proof what_contents_add(outcome.notices, by_rules, tree, known, request)
  outcome
}

// All that one run does to a file.
pub type Job = steps(List<Step>) | extraction(ChunkPath)

pub spec fn Job.adds_only_trees(self) -> Bool {
  if self is :steps(steps) { add_only_trees(steps) }
}

pub fn carry_out(tree: [Chunk], known: Set<Tag>, job: Job) -> Outcome {
  proved require is_nested(tree) and job.adds_only_trees()
  claim if succeeds { is_sound(result, tree, known) and not is_locked(tree, known) }
  claim if job is :steps(steps) {
    succeeds == (apply_steps(tree, known, steps) succeeds)
      and if succeeds { result == apply_steps(tree, known, steps) }
  }

  claim if job is :extraction(path) {
    succeeds == (extract(tree, known, path) succeeds)
      and if succeeds { result == extract(tree, known, path) }
  }

  match job {
    :steps(steps) => apply_steps(tree, known, steps)
    :extraction(path) => at_line(none, () => extract(tree, known, path))
  }
}
