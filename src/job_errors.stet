// Why the editor won't carry out a job. Either a path is wrong, which is a `BadPath`, or the job
// makes sense but isn't safe, which is a `Refusal`. A `JobError` adds a script's line to either.
import ./chunk_paths { BadPath, ChunkPath }
import ./chunks { Tag }

// A familiar chunk that an edit can't keep, because it's inside a group that has to be dropped.
pub data Loss {
  chunk: ChunkPath,
  group: ChunkPath,  // the outermost such group
  cause: Tag,        // the dependency that the group would be dropped for
}

pub type Refusal =
  | locked(ChunkPath)         // this chunk is required and unfamiliar
  | unfamiliar_addition(Tag)  // the edit would write a chunk with this tag
  | would_lose(Loss)
  | stale_move(ChunkPath)             // this unfamiliar chunk would be dropped by its own move
  | moved_then_taken(ChunkPath)       // a later step removes or replaces this chunk
  | added_then_taken                  // a later step removes or replaces a group with new chunks
  | moved_then_stale(ChunkPath)       // the steps together would drop this chunk
  | stale_extraction(ChunkPath, Tag)  // extracting this unfamiliar chunk changes this dependency

// A locked file was so before any step. A familiar chunk is lost to staleness, which is judged once
// for all the steps, even if there's only one.
fn Refusal.can_blame_a_step(self) -> Bool { self is not :locked(_) | :would_lose(_) }

pub Refusal is Shown {
  fn text(self) -> Text {
    match self {
      :locked(path) => "{path} is required and unfamiliar, so this file can't be edited"
      :unfamiliar_addition(tag) =>
        "an edit only adds familiar chunks, and --known doesn't list {tag}"
      :would_lose(Loss { chunk, group, cause }) =>
        "{chunk} would be lost with {group}, which is unfamiliar and depends on {cause}"
      :stale_move(path) =>
        "{path} would be dropped as stale by this move, so it can't be moved there"
      :moved_then_taken(path) => "{path} is moved, but a later step would take it away"
      :added_then_taken => "this step's new chunks are in a group that a later step would take away"
      :moved_then_stale(path) => "{path} is moved, but would then be dropped as stale"
      :stale_extraction(path, cause) =>
        "{path} is unfamiliar and depends on {cause}, so it would be stale in a file of its own"
    }
  }
}

// `line` is that of the step that's to blame, if one is.
pub type JobError = refused(Refusal, line: Int?) | bad_path(BadPath, line: Int?)

// `line` is that of the step that was being made or checked.
pub fn refused(refusal: Refusal, line: Int? = none) -> JobError {
  :refused(refusal, if refusal.can_blame_a_step() { line } else { none })
}

// Does the work of the step that's at `line`, and turns its failure into a `JobError`.
pub fn at_line<T>(line: Int?, work: fn() -> T fails Refusal | BadPath) -> T {
  work() catch e {
    fail match e {
      Refusal(refusal) => refused(refusal, line)
      BadPath(bad) => JobError.bad_path(bad, line)
    }
  }
}
