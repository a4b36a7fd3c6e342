// What the commands print about chunks.
import ./binary
import ./chunk_paths { ChunkPath, Names }
import ./chunks { Chunk, Tag, join_tags }
import ./editor { Stale }

// Writes a line for each chunk. The unfamiliar ones are marked only if some tags are known.
pub fn write_tree<E>(tree: [Chunk], names: Names, known: Set<Tag>, add: fn([u8]) fails E) {
  lengths = binary.lengths(tree)
  for at, chunk in tree {
    var facts = List<Text>()
    if chunk.body is :group { facts.push("group") }
    facts.push(lengths[at].with_noun("byte", "bytes"))
    if chunk.is_required { facts.push("required") }
    if not known.is_empty() and not known.has(chunk.tag) { facts.push("unfamiliar") }
    if not chunk.depends_on.is_empty() { facts.push("depends on {join_tags(chunk.depends_on)}") }
    add("{"  ".repeat(chunk.depth)}{names.name(at)} ({facts.join(", ")})\n")
  }
}

// Returns the line for a dropped chunk. `names` are those of the original file, which still has it.
pub fn stale_line(names: Names, chunk: Stale) -> Text {
  claim any path: ChunkPath {
    path.position(names.tree) == chunk.origin
      and result == match chunk.cause {
        some(tag) => "dropped {path} (depends on {tag})\n"
        none => "dropped {path} (in a stale group)\n"
      }
  }

  reason = if chunk.cause is some(tag) { "depends on {tag}" } else { "in a stale group" }
  "dropped {names.path(chunk.origin)} ({reason})\n"
}
