// Makes a file of one chunk. That isn't an `Edit`, so that it can't be a step in a script.
part of editor

pub fn extract(tree: [Chunk], known: Set<Tag>, path: ChunkPath) -> Outcome {
  proved require is_nested(tree)

  check_unlocked(tree, known)

  start = path.find(tree)
  outcome = settle(tree, edits.draft_extraction(tree, start), known)

  // The new file would be empty.
  if outcome.notices.first() is some(Notice { origin, fate: :dropped_for(cause) })
      and origin == start {
    fail Refusal.stale_extraction(path, cause)
  }

  outcome
}
