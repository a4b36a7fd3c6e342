# Notes

## Open questions
- **Which chunks are familiar?** The spec names no tags, so none is built in. Each run lists the
  familiar ones with `--known`.
- **Does "through other chunks" include familiar ones?** We say yes. If THMB depends on NORM and
  NORM on MESH, a change to MESH drops THMB, even where NORM is familiar and so stays.
- **Has a moved chunk changed?** We say yes, and so has all that's inside it, since a chunk that
  depends on it may have recorded where it was.
- **What becomes of the chunks inside a stale unfamiliar group?** Unfamiliar ones are taken to depend
  on the group, so they go with it, and each is listed. If one is familiar, the edit is refused.

## Rules that must always hold
1. A file that I save without edits is identical, byte for byte.
2. An unfamiliar chunk is dropped only when something it depends on has changed, directly or through
   other chunks.
3. An unfamiliar chunk that has gone stale is never carried into the new file.
4. A file with an unfamiliar required chunk can be inspected, but never edited.
5. Apart from what I asked to remove or replace, I lose no familiar chunk, and I'm told of every
   unfamiliar one that I lose.
6. No file that I already have is ever changed, and a new one is either whole or not there.
7. A file that's written reads back as the same tree.
8. The list of dropped chunks names only those that I lose, and each reason in it is true.

## Other rules
- An edit only adds familiar chunks, since nothing could tell whether a new unfamiliar one fits the
  file. To keep a group's unfamiliar chunks, edit its children, and don't replace the whole group.
- An optional unfamiliar chunk may be moved, replaced or removed by its path. What you remove or
  replace yourself isn't listed as dropped.
- You may edit inside an unfamiliar group. It stays, unless something that it depends on changed.
- A dependency is on all the chunks that have a tag, anywhere in the file. There may be none, and
  adding the first is a change. A chunk may name its own tag, and dependencies may form cycles.
- A chunk hasn't changed just because an edit elsewhere shifted its offset or the numbers in its path.
- A replacement compares each tag's chunks in order, by their declarations, contents and depth.
- A stale familiar chunk isn't listed.
- A dropped chunk is listed by its path in the original file. The list is printed after the new file
  is saved, so if printing fails, the file stays, and the exit code isn't 0.
- A refusal names a chunk by its path in the original file too, or a new one by the path that it
  would have.
- `save` isn't an edit, so it also works on a file with an unfamiliar required chunk.
- `insert` and `replace` refuse an empty outline, and `build` makes an empty file from one.
- Every command refuses a file whose structure is damaged, and says at which byte. There's no
  checksum, so damage to a chunk's own bytes isn't noticed.
- Tags are case-sensitive.
