// What a job that succeeds gives back: the new tree, and the list for the user.
part of editor

// What became of a chunk that the user has to be told about.
pub type Fate =
  | dropped_for(Tag)  // it depends on this tag
  | in_stale_group
  | in_removed_group
  | in_replaced_group
  | stale_for(Tag)  // it depends on this tag, but it's familiar and so it stays

// `origin` is the chunk's position before the edit.
pub data Notice { origin: Size, fate: Fate }

pub fn Notice.is_drop(self) -> Bool { @fate is not :stale_for(_) }

pub data Outcome { tree: List<Chunk> = [], notices: List<Notice> = [] }
