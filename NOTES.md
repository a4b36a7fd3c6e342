# Notes

## Open questions
- **Which chunks are familiar?** The spec names no tags, so none is built in. Each run lists the
  familiar ones with `--known`.
- **Does "through other chunks" include familiar ones?** We say yes. If THMB depends on NORM and
  NORM on MESH, a change to MESH drops THMB, even where NORM is familiar and so stays.
- **Has a moved chunk changed?** We say yes, and so has all that's inside it, since a chunk that
  depends on it may have recorded where it was.
- **What becomes of the chunks inside a stale unfamiliar group?** Unfamiliar ones are taken to depend
  on the group, so they go with it, and each is listed. If one is familiar, the edit is refused.
  So if unfamiliar PACK depends on MESH and holds two familiar MESH chunks, neither can be moved out
  or removed, though the refusal advises it. The way out is to list PACK in `--known`.
- **What if a chunk would go stale by its own move?** We refuse the move, as when unfamiliar THMB
  depends on SCEN and is moved into or out of it. It could be treated as a removal instead.
- **Has a chunk changed if a replacement puts it in another group, or another order?** We say no, if
  its tag's chunks keep their order, declarations, contents and depth. So replacing SCEN to take MESH
  from SCEN/LEFT to SCEN/RITE keeps a THMB that depends on MESH, where `move` would drop it.
- **Should you be told of the unfamiliar chunks in a group that you replace or remove?** They go
  with it, and aren't listed. Replacing SCEN loses another tool's SCEN/NOTE without a word. They
  could be listed, or the replacement refused.
- **Should you be told of a stale familiar chunk?** It stays, and isn't listed, even if it's
  required. It could be listed as stale but kept.
- **May you edit inside an unfamiliar group?** We say yes, and the group stays, unless something that
  it depends on changed. So its owner has to declare a dependency on its own contents.
- **Should the new file stay if the dropped list can't be printed?** The list is printed after the
  save, so the file stays, and the exit code isn't 0. That's the one exception to rule 5. Printing
  first would instead risk a list for a file that was never saved.
- **Should `build` accept an empty outline?** It makes an empty file, so `chunks outline BAD | chunks
  build - -o NEW` ends with 0 and an empty NEW. `insert` and `replace` refuse one.
- **Does the file need a checksum?** It has none, so damage to a chunk's own bytes isn't noticed.
- **Should a new file keep the old one's permissions?** It gets the system's usual ones, so an edit
  of a private file may be readable by others.

## Rules that must always hold
1. A file that I save without edits is identical, byte for byte.
2. An unfamiliar chunk is dropped only when something it depends on has changed, directly or through
   other chunks.
3. An unfamiliar chunk that has gone stale is never carried into the new file.
4. A file with an unfamiliar required chunk can be inspected, but never edited.
5. Apart from what I asked to remove or replace, I lose no familiar chunk, and I'm told of every
   unfamiliar one that I lose.
6. No file that I already have is ever changed, and a new one is either whole or not there.
7. A file that's written reads back as the same tree.
8. The list of dropped chunks names only those that I lose, and each reason in it is true.
9. A chunk that I move is in the new file.

## Other rules
- An edit only adds familiar chunks, since nothing could tell whether a new unfamiliar one fits the
  file. To keep a group's unfamiliar chunks, edit its children, and don't replace the whole group.
- An optional unfamiliar chunk may be moved, replaced or removed by its path. What you remove or
  replace yourself isn't listed as dropped.
- A dependency is on all the chunks that have a tag, anywhere in the file. There may be none, and
  adding the first is a change. A chunk may name its own tag, and dependencies may form cycles.
- A chunk hasn't changed just because an edit elsewhere shifted its offset or the numbers in its path.
- A dropped chunk is listed by its path in the original file.
- A refusal names a chunk by its path in the original file too, or a new one by the path that it
  would have.
- `save` isn't an edit, so it also works on a file with an unfamiliar required chunk.
- Every command refuses a file whose structure is damaged, and says at which byte.
- Tags are case-sensitive.
