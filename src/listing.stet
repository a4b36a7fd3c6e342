// What the commands print about chunks.
import ./binary
import ./chunk_paths { ChunkPath, Names }
import ./chunks { Chunk, Tag, join_tags }
import ./editor { Notice }

// Writes a line for each chunk. The unfamiliar ones are marked only if some tags are known.
pub fn write_tree<E>(tree: [Chunk], names: Names, known: Set<Tag>, add: fn([u8]) fails E) {
  lengths = binary.lengths(tree)
  for at, chunk in tree {
    var facts = List<Text>()
    if chunk.body is :group { facts.push("group") }
    facts.push(lengths[at].with_noun("byte", "bytes"))
    if chunk.is_required { facts.push("required") }
    if not known.is_empty() and not known.has(chunk.tag) { facts.push("unfamiliar") }
    if not chunk.depends_on.is_empty() { facts.push("depends on {join_tags(chunk.depends_on)}") }
    add("{"  ".repeat(chunk.depth)}{names.name(at)} ({facts.join(", ")})\n")
  }
}

// Returns a line of an edit's list. `names` are those of the original file, which has every chunk.
pub fn notice_line(names: Names, notice: Notice) -> Text {
  claim any path: ChunkPath {
    path.position(names.tree) == notice.origin
      and result == match notice.fate {
        :dropped_for(tag) => "dropped {path} (depends on {tag})\n"
        :in_stale_group => "dropped {path} (in a stale group)\n"
        :in_removed_group => "dropped {path} (in a removed group)\n"
        :in_replaced_group => "dropped {path} (in a replaced group)\n"
        :stale_for(tag) => "stale {path} (depends on {tag})\n"
      }
  }

  reason: Text = match notice.fate {
    :dropped_for(tag) | :stale_for(tag) => "depends on {tag}"
    :in_stale_group => "in a stale group"
    :in_removed_group => "in a removed group"
    :in_replaced_group => "in a replaced group"
  }

  verdict = if notice.is_drop() { "dropped" } else { "stale" }
  "{verdict} {names.path(notice.origin)} ({reason})\n"
}
