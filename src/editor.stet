// Decides whether an edit is allowed, and which chunks are carried through it.
import ./chunk_paths { ChunkPath, Names }
import ./chunks { Chunk, Tag }
import ./edits { Draft, Edit }
import ./staleness { Effect }

pub type Refusal =
  | locked(ChunkPath)         // this chunk is required and unfamiliar
  | unfamiliar_addition(Tag)  // the edit would write a chunk with this tag
  | would_lose(ChunkPath)     // this familiar chunk is in a group that has to be dropped

pub Refusal is Shown {
  fn text(self) -> Text {
    match self {
      :locked(path) => "{path} is required and unfamiliar, so this file can't be edited"
      :unfamiliar_addition(tag) =>
        "an edit only adds familiar chunks, and --known doesn't list {tag}"
      :would_lose(path) => "{path} would be lost with a stale unfamiliar group, so move it out first, or remove the group"
    }
  }
}

// A dropped chunk.
pub data Stale {
  origin: Size,  // its position before the edit
  cause: Tag?,   // the dependency that it was dropped for, or none if it went with its group
}

pub data Outcome { tree: List<Chunk> = [], stale: List<Stale> = [] }

fn drop_stale(draft: Draft, effects: Set<Effect>) -> Outcome {
  var outcome = Outcome {}
  for at, chunk in draft.tree {
    if effects.has(:dropped(at)) {
      origin = draft.origins[at] else panic("a new chunk is familiar, so it's never dropped")
      outcome.stale.push(Stale { origin, cause: staleness.cause_of_drop(effects, draft.tree, at) })
    } else {
      outcome.tree.push(chunk)
    }
  }

  outcome
}

pub fn apply(tree: [Chunk], known: Set<Tag>, request: Edit) -> Outcome {
  if tree.find_where(chunk => chunk.is_required and not known.has(chunk.tag)) is some(at) {
    fail Refusal.locked(Names(tree).path(at))
  }

  // Nothing could tell us whether a new unfamiliar chunk fits this file.
  if request.new_chunks().first_where(chunk => not known.has(chunk.tag)) is some(chunk) {
    fail Refusal.unfamiliar_addition(chunk.tag)
  }

  draft = request.draft(tree)
  effects = staleness.effects_of(draft.changed, draft.tree, known)
  for at, chunk in draft.tree {
    if known.has(chunk.tag) and effects.has(:dropped(at)) {
      fail Refusal.would_lose(Names(draft.tree).path(at))
    }
  }

  drop_stale(draft, effects)
}
