// Compares edits, extractions and scripts with the model, on many small random trees.
import random
import ./chunks { Body, deepest_after }
import ./edits { Place, Relation }
import ./model
import ./outline
import ./samples { Name, tag }

fn known_tags() -> Set<Tag> { Set.of(["AAAA", "BBBB", "MESH"].map(tag)) }

// Uses the first `names` tags. Only familiar chunks are required, so the tree can be edited.
fn random_tree(edit rng: random.Rng, size: Int, names: Int) -> List<Chunk> {
  tags = Name.all.map(name => tag(name.text))
  var tree = List<Chunk>()
  for _ in 0..size {
    name = tags[rng.below(names)]
    deepest = deepest_after(tree)
    tree.push(Chunk {
      tag: name,
      depth: if rng.below(2) == 0 { deepest } else { rng.below(deepest + 1) },
      is_required: known_tags().has(name) and rng.below(4) == 0,
      depends_on: tags.filter(_ => rng.below(6) == 0),
      body: if rng.below(2) == 0 { Body.group } else { Body.bytes([u8(rng.below(2))]) },
    })
  }

  tree
}

// ## What any outcome has to get right

// `edited` is what the model made of `tree`.
fn check_outcome(tree: [Chunk], edited: model.Edited, outcome: Outcome) {
  known = known_tags()
  (kept, lost) = edited.settle(known)
  expect not lost.any(node => known.has(node.chunk.tag))
  expect outcome.tree == model.flatten(kept)
  expect outcome.notices.map(notice => Int(notice.origin)) == edited.listed(known)
  check_nothing_stale_is_kept(tree, outcome.tree)
  for Notice { origin, fate } in outcome.notices {
    expect (fate is :stale_for(_)) == model.has_origin(kept, origin)
    match fate {
      :dropped_for(name) | :stale_for(name) => expect edited.causes(known, origin).has(name)
      :in_stale_group => expect lost.any(node => model.holds(node, origin))
      :in_removed_group | :in_replaced_group => expect model.has_origin(edited.discarded, origin)
    }
  }
}

// This doesn't go by the rules for what an edit changes. It just compares the two files.
fn check_nothing_stale_is_kept(was: [Chunk], now: [Chunk]) {
  (was_nested, now_nested) = (model.nest(was), model.nest(now))
  for chunk in now {
    if known_tags().has(chunk.tag) { continue }
    for name in chunk.depends_on {
      expect model.chunks_tagged(was_nested, name) == model.chunks_tagged(now_nested, name)
    }
  }
}

// Returns the tags that someone who has both files would call changed: those whose chunks differ or
// were moved, and those of the chunks that still hold something that depends on a changed one.
fn visibly_changed(was: [model.Node], now: [model.Node], moved: [model.Node]) -> Set<Tag> {
  var changed = Set.of(model.all_nodes(moved).map(node => node.chunk.tag))
  for name in model.all_nodes(was + now).map(node => node.chunk.tag) {
    if model.chunks_tagged(was, name) != model.chunks_tagged(now, name) { changed.add(name) }
  }

  loop {
    spoiled = model.all_nodes(now).first_where(node => {
      not changed.has(node.chunk.tag)
        and model.flatten([node]).any(inner => inner.depends_on.any(name => changed.has(name)))
    }) else return changed

    changed.add(spoiled.chunk.tag)
  }
}

// The user can check the list against the old file and the new one. Each tag that it blames has
// visibly changed, and each chunk that's kept and depends on such a tag has a line.
fn check_reasons_are_visible(
  tree: [Chunk],
  kept: [model.Node],
  moved: [model.Node],
  outcome: Outcome,
) {
  changed = visibly_changed(model.nest(tree), model.nest(outcome.tree), moved)
  for listed in outcome.notices {
    if listed.fate is :dropped_for(name) | :stale_for(name) { expect changed.has(name) }
  }

  carried = model.all_nodes(kept).filter_map(node => node.origin)
  for at, chunk in tree {
    expect outcome.notices.count(listed => listed.origin == at and listed.fate is :stale_for(_))
      == Int(carried.has(at) and chunk.depends_on.any(name => changed.has(name)))
  }
}

// ## Single edits

// `expected` is none if the edit makes no sense.
fn check_edit(tree: [Chunk], request: Edit, expected: model.Edited?) {
  edited = expected else {
    expect make_edit(tree, known_tags(), request) fails chunk_paths.BadPath { .. }
    return
  }

  (kept, lost) = edited.settle(known_tags())
  if lost.any(node => known_tags().has(node.chunk.tag)) {
    expect make_edit(tree, known_tags(), request) fails Refusal.would_lose(_)
    check_refusal_gives_cause(tree, request, edited, lost)
    return
  }

  if request is :move(path, _) and lost.any(node => node.origin == path.find(tree)) {
    expect make_edit(tree, known_tags(), request) fails Refusal.stale_move(path)
    return
  }

  outcome = make_edit(tree, known_tags(), request)
  check_outcome(tree, edited, outcome)
  check_reasons_are_visible(tree, kept, moved_nodes(tree, outcome.tree, request), outcome)
  check_every_loss_is_listed(tree, request, kept, outcome)
  check_blamed_groups(tree, request, outcome)
}

fn check_refusal_gives_cause(
  tree: [Chunk],
  request: Edit,
  edited: model.Edited,
  lost: [model.Node],
) {
  var message = ""
  _ = make_edit(tree, known_tags(), request) catch Refusal(refusal) { message = "{refusal}" }

  names = Names(tree)
  if lost.first_where(node => known_tags().has(node.chunk.tag))?.origin is some(origin) {
    expect message.starts_with("{names.path(origin)} would be lost")
  }

  // A group comes before all that's inside it, so the first is the outermost.
  group = lost.first_where(node => {
    model.flatten(node.children).any(chunk => known_tags().has(chunk.tag))
  })?.origin else panic("a familiar chunk is only lost with a group")

  expect not known_tags().has(tree[group].tag)
  expect edited.causes(known_tags(), group).any(name => {
    message.ends_with(" with {names.path(group)}, which is unfamiliar and depends on {name}")
  })
}

// Goes through the original file, so it doesn't matter how a chunk came to be lost.
fn check_every_loss_is_listed(tree: [Chunk], request: Edit, kept: [model.Node], outcome: Outcome) {
  for at, chunk in tree {
    is_lost = not model.all_nodes(kept).any(node => node.origin == at)
    is_named = request is :remove(path) | :replace(path, _) and path.find(tree) == at
    expect outcome.notices.count(listed => listed.origin == at and listed.is_drop())
      == Int(is_lost and not is_named and not known_tags().has(chunk.tag))
  }
}

fn moved_nodes(was: [Chunk], now: [Chunk], request: Edit) -> List<model.Node> {
  :move(path, _) = request else return []
  if now == was { [] } else { [model.node_at(model.nest(was), path.find(was))] }
}

// A line that blames a group is for a chunk in one that's listed as dropped, or that was named.
fn check_blamed_groups(tree: [Chunk], request: Edit, outcome: Outcome) {
  was = model.nest(tree)
  in_lost_groups = outcome.notices
    .filter(listed => listed.is_drop())
    .flat_map(lost => model.node_at(was, lost.origin).children)
  for listed in outcome.notices {
    match listed.fate {
      :dropped_for(_) | :stale_for(_) => {}
      :in_stale_group => expect in_lost_groups.any(node => node.origin == listed.origin)
      :in_removed_group => expect request is :remove(path)
        and model.holds(model.node_at(was, path.find(tree)), listed.origin)
      :in_replaced_group => expect request is :replace(path, _)
        and model.holds(model.node_at(was, path.find(tree)), listed.origin)
    }
  }
}

fn check_every_edit(tree: [Chunk], added: [Chunk]) {
  names = Names(tree)
  (nodes, new_nodes) = (model.nest(tree), model.nest(added, is_new: true))
  top_level = ChunkPath.read("/") else panic("/ is a path")
  var places: List<(Place, Int?)> = [(Place { relation: :into, target: top_level }, none)]
  for at in 0..tree.size {
    check_edit(tree, :remove(names.path(at)), model.removed(nodes, at))
    check_edit(tree, :replace(names.path(at), added), model.replaced(nodes, at, new_nodes))
    for relation in Relation.all {
      places.push((Place { relation, target: names.path(at) }, at))
    }
  }

  for (place, target) in places {
    check_edit(
      tree,
      :insert(added, place),
      model.inserted(nodes, new_nodes, place.relation, target),
    )
    for at in 0..tree.size {
      check_edit(tree, :move(names.path(at), place), model.moved(nodes, at, place.relation, target))
    }
  }
}

test "every edit matches the model" {
  set_time_limit(120s)
  seed = each(0..200)
  var rng = random.new(u64(seed))
  tree = random_tree(edit rng, seed % 10, names: 5)
  check_every_edit(tree, random_tree(edit rng, 1 + seed % 3, names: 2))
}

test "a replacement that's nearly the same matches the model" {
  var rng = random.new(u64(each(0..300)))
  var tree = random_tree(edit rng, 6, names: 2)
  at = rng.below(tree.size)
  var added = model.flatten([model.node_at(model.nest(tree), at)])
  added[rng.below(added.size)].is_required = true
  for name in known_tags() {
    tree.push(Chunk {
      tag: tag("CCCC"),
      depth: 0,
      is_required: false,
      depends_on: [name],
      body: :group,
    })
  }

  expected = model.replaced(model.nest(tree), at, model.nest(added, is_new: true))
  check_edit(tree, :replace(Names(tree).path(at), added), expected)
}

// Groups with familiar tags, at random depths, among which are two MESH chunks that look the same.
fn random_grouping(edit rng: random.Rng) -> List<Chunk> {
  var tree = List<Chunk>()
  for _ in 0..2 {
    groups = rng.below(4)
    for n in 0..=groups {
      deepest = deepest_after(tree)
      tree.push(Chunk {
        tag: tag(if n == groups { "MESH" } else if rng.below(3) == 0 { "BBBB" } else { "AAAA" }),
        depth: if rng.below(4) == 0 { rng.below(deepest + 1) } else { deepest },
        is_required: false,
        depends_on: [],
        body: if n == groups { Body.bytes([]) } else { Body.group },
      })
    }
  }

  tree
}

test "a replacement that regroups the same chunks matches the model" {
  var rng = random.new(u64(each(0..100)))
  (outer, at) = each(("AAAA:", 0), ("BBBB:\n AAAA:", 1))
  inside = model.nest(random_grouping(edit rng))
  tree = outline.parse(outer) + model.flatten(inside, at + 1) + outline.parse("CCCC depends MESH =")
  for _ in 0..30 {
    added = outline.parse("AAAA:") + model.flatten(model.nest(random_grouping(edit rng)), 1)
    expected = model.replaced(model.nest(tree), at, model.nest(added, is_new: true))
    check_edit(tree, :replace(Names(tree).path(at), added), expected)
  }
}

test "two trees that regroup the same chunks are compared as the model compares them" {
  var rng = random.new(u64(each(0..100)))
  was = random_grouping(edit rng)
  for _ in 0..30 {
    now = random_grouping(edit rng)
    changed = edits.compare_by_numbers(was, now)
    for name in known_tags() {
      expect changed.has(name)
        == (model.chunks_tagged(model.nest(was), name)
          != model.chunks_tagged(model.nest(now), name))
    }
  }
}

// ## Extraction

fn check_extraction(tree: [Chunk], at: Size) {
  (names, known, nodes) = (Names(tree), known_tags(), model.nest(tree))
  edited = model.extracted(nodes, at)
  (kept, lost) = edited.settle(known)
  outcome = extract(tree, known, names.path(at)) catch Refusal(refusal) {
    if lost.first_where(node => known.has(node.chunk.tag))?.origin is some(origin) {
      expect refusal is :would_lose(loss) and loss.chunk == names.path(origin)
    } else {
      expect kept.is_empty()
      expect edited.causes(known, at)
        .any(name => refusal == :stale_extraction(names.path(at), name))
    }

    return
  }

  expect kept.size == 1
  check_outcome(tree, edited, outcome)
  check_reasons_are_visible(tree, kept, [], outcome)
}

test "every extraction matches the model" {
  set_time_limit(120s)
  seed = each(0..1000)
  var rng = random.new(u64(seed))
  tree = random_tree(edit rng, 1 + seed % 12, names: 5)
  for at in 0..tree.size { check_extraction(tree, at) }
}

// ## Scripts

// Half of the new chunks repeat an old one, so that steps often undo each other.
fn random_addition(edit rng: random.Rng, tree: [Chunk]) -> List<model.Node> {
  copied = model.flatten([model.node_at(model.nest(tree), rng.below(tree.size))])
  is_usable = rng.below(2) == 0 and copied.all(chunk => known_tags().has(chunk.tag))
  size = 1 + rng.below(2)
  model.nest(if is_usable { copied } else { random_tree(edit rng, size, names: 2) }, is_new: true)
}

fn random_action(edit rng: random.Rng, tree: [Chunk]) -> model.Action {
  (at, other) = (rng.below(tree.size), rng.below(tree.size + 1))
  target: Int? = if other < tree.size { other } else { none }
  relation = if target is none { Relation.into } else { Relation.all[rng.below(3)] }
  match rng.below(5) {
    0 => :remove(at)
    1 => :replace(at, random_addition(edit rng, tree))
    2 => :insert(random_addition(edit rng, tree), relation, target)
    else => :move(at, relation, target)
  }
}

fn place_for(names: Names, relation: Relation, target: Int?) -> Place {
  Place { relation, target: target.map(at => names.path(at)) else samples.path("/") }
}

fn request_for(action: model.Action, names: Names) -> Edit {
  match action {
    :remove(at) => :remove(names.path(at))
    :replace(at, added) => :replace(names.path(at), model.flatten(added))
    :insert(added, relation, target) =>
      :insert(model.flatten(added), place_for(names, relation, target))
    :move(at, relation, target) => :move(names.path(at), place_for(names, relation, target))
  }
}

// Returns the line and the chunk of the first move whose chunk isn't among `nodes`.
fn first_lost_move(actions: [model.Action], nodes: [model.Node]) -> (Int, Int)? {
  for step, action in actions {
    if action is :move(at, _, _) and not model.has_origin(nodes, at) { return (step + 1, at) }
  }

  none
}

// Returns the line that a chunk should have, if a step takes it away with its group.
fn fate_with_group(tree: [Chunk], actions: [model.Action], origin: Int) -> Fate? {
  var nodes = model.nest(tree)
  for action in actions {
    edited = try action.made_on(nodes)
    if model.has_origin(edited.discarded, origin) {
      return if action is :remove(_) { :in_removed_group } else { :in_replaced_group }
    }

    nodes = edited.nodes
  }

  none
}

fn check_script(tree: [Chunk], actions: [model.Action]) {
  (names, known) = (Names(tree), known_tags())
  steps = List.filled_by(actions.size, n => {
    Step { request: request_for(actions[n], names), line: n + 1 }
  })

  edited = model.scripted(model.nest(tree), actions) catch impossible {
    expect error_of(tree, steps) is some(:bad_path(_, line)) and line == impossible.step + 1
    return
  }

  (kept, lost) = edited.settle(known)
  if first_lost_move(actions, edited.nodes) is some((line, at)) {
    expect error_of(tree, steps) == JobError.refused(:moved_then_taken(names.path(at)), line)
  } else if model.first_lost_addition(model.nest(tree), actions) is some(step) {
    expect error_of(tree, steps) == JobError.refused(:added_then_taken, step + 1)
  } else if lost.any(node => known.has(node.chunk.tag)) {
    expect error_of(tree, steps) is some(:refused(:would_lose(_), none))
  } else if first_lost_move(actions, kept) is some((line, at)) {
    expect error_of(tree, steps) == JobError.refused(:moved_then_stale(names.path(at)), line)
  } else {
    outcome = make_edits_together(tree, known, steps)
    check_outcome(tree, edited, outcome)
    for Notice { origin, fate } in outcome.notices {
      if fate is :in_removed_group | :in_replaced_group {
        expect fate_with_group(tree, actions, origin) == fate
      }
    }
  }
}

fn error_of(tree: [Chunk], steps: [Step]) -> JobError? {
  _ = make_edits_together(tree, known_tags(), steps) catch error { return error }
  none
}

test "a script matches the model after each of its steps" {
  set_time_limit(120s)
  seed = each(0..600)
  var rng = random.new(u64(seed))
  tree = random_tree(edit rng, 2 + seed % 10, names: 2 + seed % 4)
  var actions = List<model.Action>()
  for _ in 0..8 {
    actions.push(random_action(edit rng, tree))
    check_script(tree, actions)

    // A step that can't be made would hide all those after it.
    _ = model.scripted(model.nest(tree), actions) catch _ { actions.truncate(actions.size - 1) }
  }
}
