// What the commands print about chunks.
import ./binary
import ./chunk_paths { Names }
import ./chunks { Chunk, Tag, is_nested, join_tags }
import ./editor { Stale }

// Writes a line for each chunk. The unfamiliar ones are marked only if some tags are known.
pub fn write_tree<E>(tree: [Chunk], known: Set<Tag>, add: fn([u8]) fails E) {
  proved require is_nested(tree)

  names = Names(tree)
  lengths = binary.lengths(tree)
  for at, chunk in tree {
    var facts = List<Text>()
    if chunk.body is :group { facts.push("group") }
    facts.push(lengths[at].with_noun("byte", "bytes"))
    if chunk.is_required { facts.push("required") }
    if not known.is_empty() and not known.has(chunk.tag) { facts.push("unfamiliar") }
    if not chunk.depends_on.is_empty() { facts.push("depends on {join_tags(chunk.depends_on)}") }
    add("{"  ".repeat(chunk.depth)}{names.name(at)} ({facts.join(", ")})\n")
  }
}

// Writes a line for each dropped chunk, with its path in the original file, which still has it.
pub fn write_stale<E>(original: [Chunk], stale: [Stale], add: fn([u8]) fails E) {
  proved require is_nested(original)

  names = Names(original)
  for chunk in stale {
    reason = if chunk.cause is some(tag) { "depends on {tag}" } else { "in a stale group" }
    add("dropped {names.path(chunk.origin)} ({reason})\n")
  }
}
