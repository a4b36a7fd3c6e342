# Notes

## Open questions
- **Which chunks are familiar?** The spec names no tags, so none is built in. Each run lists the
  familiar ones with `--known`.
- **Does "through other chunks" include familiar ones?** We say yes. If THMB depends on NORM and
  NORM on MESH, a change to MESH drops THMB, even where NORM is familiar and so stays.
- **Has a moved chunk changed?** We say yes, and so has all that's inside it, since a chunk that
  depends on it may have recorded where it was.
- **What becomes of the chunks inside a stale unfamiliar group?** Unfamiliar ones are taken to depend
  on the group, so they go with it, and each is listed. If one is familiar, the edit is refused.

## Rules that must always hold
1. A file that I save without edits is identical, byte for byte.
2. An unfamiliar chunk is dropped only when something it depends on has changed, directly or through
   other chunks.
3. An unfamiliar chunk that has gone stale is never carried into the new file.
4. A file with an unfamiliar required chunk can be inspected, but never edited.
5. Apart from what I asked to remove or replace, I lose no familiar chunk, and I'm told of every
   unfamiliar one that I lose.
6. No file that I already have is ever changed, and a new one is either whole or not there.
