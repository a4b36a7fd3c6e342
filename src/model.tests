// A slow, plain editor that works on real trees. It's written from the rules, and
// shares only types with the program.
import ./chunks { Body, Chunk, Tag }
import ./edits { Relation }

// `origin` is the node's position in the original file, or none if it's new.
pub data Node { origin: Int?, chunk: Chunk, children: List<Node> }

pub fn nest(chunks: [Chunk], is_new: Bool = false) -> List<Node> {
  var nodes = List<Node>()
  for at, chunk in chunks {
    origin: Int? = if is_new { none } else { at }
    push_at_depth(edit nodes, Node { origin, chunk, children: [] }, chunk.depth)
  }

  nodes
}

fn push_at_depth(edit nodes: List<Node>, node: Node, depth: Int) {
  if depth == 0 { return nodes.push(node) }
  push_at_depth(edit nodes[nodes.size - 1].children, node, depth - 1)
}

pub fn flatten(nodes: [Node], depth: Size = 0) -> List<Chunk> {
  nodes.flat_map(node => [Chunk { ..node.chunk, depth }] + flatten(node.children, depth + 1))
}

pub fn all_nodes(nodes: [Node]) -> List<Node> {
  nodes.flat_map(node => [node] + all_nodes(node.children))
}

pub fn node_at(nodes: [Node], origin: Int) -> Node {
  all_nodes(nodes).first_where(node => node.origin == origin) else panic("no such node")
}

fn tags_in(nodes: [Node]) -> List<Tag> { all_nodes(nodes).map(node => node.chunk.tag) }

pub fn holds(node: Node, origin: Int) -> Bool {
  all_nodes(node.children).any(inner => inner.origin == origin)
}

fn tags_above(nodes: [Node], origin: Int) -> List<Tag> {
  all_nodes(nodes).filter(node => holds(node, origin)).map(node => node.chunk.tag)
}

fn substitute(nodes: [Node], origin: Int, others: [Node]) -> List<Node> {
  nodes.flat_map(node => {
    if node.origin == origin { return copy others }
    [Node { ..node, children: substitute(node.children, origin, others) }]
  })
}

// Returns each chunk that has this tag, as the tags of the groups around it, from the outermost,
// and the chunk with all that's inside it.
pub fn chunks_tagged(
  nodes: [Node],
  tag: Tag,
  groups: [Tag] = [],
) -> List<(List<Tag>, List<Chunk>)> {
  var found = List<(List<Tag>, List<Chunk>)>()
  for node in nodes {
    if node.chunk.tag == tag { found.push((copy groups, flatten([node]))) }
    found.append(chunks_tagged(node.children, tag, groups + [node.chunk.tag]))
  }

  found
}

// `discarded` is what was inside the nodes that were removed or replaced.
pub data Edited { nodes: List<Node>, changed: List<Tag>, discarded: List<Node> = [] }

pub fn removed(nodes: [Node], origin: Int) -> Edited {
  node = node_at(nodes, origin)
  changed = tags_in([node]) + tags_above(nodes, origin)
  Edited { nodes: substitute(nodes, origin, []), changed, discarded: node.children }
}

// With no target, this adds to the end of the file.
pub fn inserted(nodes: [Node], added: [Node], relation: Relation, target: Int?) -> Edited? {
  origin = target else return Edited { nodes: nodes + added, changed: tags_in(added) }
  node = node_at(nodes, origin)
  var changed = tags_in(added) + tags_above(nodes, origin)
  others: List<Node> = match relation {
    :before => added + [node]
    :after => [node] + added
    :into => {
      if node.chunk.body is not :group { return none }
      changed.push(node.chunk.tag)
      [Node { ..node, children: node.children + added }]
    }
  }

  Edited { nodes: substitute(nodes, origin, others), changed }
}

pub fn replaced(nodes: [Node], origin: Int, added: [Node]) -> Edited {
  after = substitute(nodes, origin, added)
  changed =
    tags_in(nodes + added).filter(tag => chunks_tagged(nodes, tag) != chunks_tagged(after, tag))
  Edited { nodes: after, changed, discarded: node_at(nodes, origin).children }
}

pub fn moved(nodes: [Node], origin: Int, relation: Relation, target: Int?) -> Edited? {
  node = node_at(nodes, origin)
  if target == origin and relation is not :into { return Edited { nodes, changed: [] } }
  if target is some(other) and (other == origin or holds(node, other)) { return none }

  without = removed(nodes, origin)
  after = try inserted(without.nodes, [node], relation, target)
  if flatten(after.nodes) == flatten(nodes) { return Edited { nodes: after.nodes, changed: [] } }
  Edited { nodes: after.nodes, changed: without.changed + after.changed }
}

// What's left behind is changed, but it isn't discarded, since it gets no line.
pub fn extracted(nodes: [Node], origin: Int) -> Edited {
  after: List<Node> = [node_at(nodes, origin)]
  changed = tags_in(nodes).filter(tag => chunks_tagged(nodes, tag) != chunks_tagged(after, tag))
  Edited { nodes: after, changed }
}

// A script's step. Its numbers are positions in the original file.
pub type Action =
  | remove(Int)
  | replace(Int, List<Node>)
  | insert(List<Node>, Relation, Int?)
  | move(Int, Relation, Int?)

pub fn has_origin(nodes: [Node], origin: Int?) -> Bool {
  origin is none or all_nodes(nodes).any(node => node.origin == origin)
}

// Returns none if the step names a chunk that's gone, or makes no sense.
pub fn Action.made_on(self, nodes: [Node]) -> Edited? {
  match self {
    :remove(at) if has_origin(nodes, at) => removed(nodes, at)
    :replace(at, added) if has_origin(nodes, at) => replaced(nodes, at, added)
    :insert(added, relation, target) if has_origin(nodes, target) =>
      inserted(nodes, added, relation, target)
    :move(at, relation, target) if has_origin(nodes, at) and has_origin(nodes, target) =>
      moved(nodes, at, relation, target)
    else => none
  }
}

// `step` counts from 0.
pub data Impossible { step: Int }

pub fn scripted(original: [Node], actions: [Action]) -> Edited {
  var nodes = copy original, changed = List<Tag>(), discarded = List<Node>()
  for step, action in actions {
    edited = action.made_on(nodes) else fail Impossible { step }
    if action is :move(_, _, _) { changed += edited.changed }
    discarded += edited.discarded
    nodes = edited.nodes
  }

  if flatten(nodes) == flatten(original) { return Edited { nodes, changed: [], discarded } }
  changed += tags_in(original + nodes)
    .filter(tag => { chunks_tagged(original, tag) != chunks_tagged(nodes, tag) })

  Edited { nodes, changed, discarded }
}

// Returns the first step with a new chunk that isn't there after the last. Each step's new nodes
// are marked with an origin of their own, which no original node has.
pub fn first_lost_addition(original: [Node], actions: [Action]) -> Int? {
  var nodes = copy original, sizes = List<Int>()
  for step, action in actions {
    edited = action.made_on(nodes) else fail Impossible { step }
    sizes.push(all_nodes(edited.nodes).count(node => node.origin is none))
    nodes = marked(edited.nodes, -1 - step)
  }

  for step, size in sizes {
    if all_nodes(nodes).count(node => node.origin == -1 - step) < size { return step }
  }

  none
}

fn marked(nodes: [Node], mark: Int) -> List<Node> {
  nodes.map(node => Node {
    ..node,
    origin: node.origin else mark,
    children: marked(node.children, mark),
  })
}

fn is_stale(node: Node, affected: Set<Tag>) -> Bool {
  node.chunk.depends_on.any(tag => affected.has(tag))
}

fn prune(nodes: [Node], known: Set<Tag>, affected: Set<Tag>, edit lost: List<Node>) -> List<Node> {
  var kept = List<Node>()
  for node in nodes {
    if is_stale(node, affected) and not known.has(node.chunk.tag) {
      lost.append(all_nodes([node]))
    } else {
      kept.push(Node { ..node, children: prune(node.children, known, affected, edit lost) })
    }
  }

  kept
}

// Returns the tags that the change reaches.
fn Edited.affected(self, known: Set<Tag>) -> Set<Tag> {
  var affected = Set.of(@changed)
  loop {
    var lost = List<Node>()
    _ = prune(@nodes, known, affected, edit lost)
    spoiled =
      all_nodes(@nodes).filter(node => all_nodes([node]).any(inner => is_stale(inner, affected)))
    next = Set.of(@changed + (lost + spoiled).map(node => node.chunk.tag))
    if next == affected { return affected }
    affected = next
  }
}

// Returns the final tree and the nodes that were dropped.
pub fn Edited.settle(self, known: Set<Tag>) -> (List<Node>, List<Node>) {
  var lost = List<Node>()
  kept = prune(@nodes, known, @affected(known), edit lost)
  (kept, lost)
}

// Returns the dependencies that may be blamed for a node's going stale. The change would reach them
// even if the node depended on nothing, so none is just a cycle through it.
pub fn Edited.causes(self, known: Set<Tag>, origin: Int) -> List<Tag> {
  node = node_at(@nodes, origin)
  independent = Node { ..node, chunk: Chunk { ..node.chunk, depends_on: [] } }
  affected = Edited { ..self, nodes: substitute(@nodes, origin, [independent]) }.affected(known)
  node.chunk.depends_on.filter(tag => affected.has(tag))
}

// Returns the origins of the nodes that get a line, in the original file's order.
pub fn Edited.listed(self, known: Set<Tag>) -> List<Int> {
  (_, lost) = @settle(known)
  affected = @affected(known)
  lost_or_stale = all_nodes(@nodes).filter(node => lost.has(node) or is_stale(node, affected))
  discarded = all_nodes(@discarded).filter(node => not known.has(node.chunk.tag))
  (lost_or_stale + discarded).filter_map(node => node.origin).sorted()
}
