// What a job that succeeds gives back: the new tree, and the list for the user.
part of editor

// What became of a chunk that the user has to be told about.
pub type Fate =
  | dropped_for(Tag)  // it depends on this tag
  | in_stale_group
  | in_removed_group
  | in_replaced_group
  | stale_for(Tag)  // it depends on this tag, but it's familiar and so it stays

// `origin` is the chunk's position before the edit.
pub data Notice { origin: Size, fate: Fate }

pub fn Notice.is_drop(self) -> Bool { @fate is not :stale_for(_) }

pub data Outcome { tree: List<Chunk> = [], notices: List<Notice> = [] }

// Returns the list's reason for dropping the chunk that was at `origin`, or none if it gives none.
// A script asks this for each of its moves, so it doesn't read the whole list.
fn Outcome.why_dropped(self, origin: Size) -> Fate? {
  proved require is_in_file_order(@notices)
  claim (result is not none) == is_listed_as_dropped(@notices, origin)
  claim if result is some(fate) {
    @notices.has(Notice { origin, fate }) and fate is not :stale_for(_)
  }

  listed = try @notices.get(@notices.partition_point(earlier => earlier.origin < origin))
  if listed.origin == origin and listed.is_drop() { listed.fate } else { none }
}
