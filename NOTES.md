# Notes

## Open questions
None.

## Rules that must always hold
1. A file that I save without edits is identical, byte for byte.
2. An unfamiliar chunk is dropped only when something it depends on has changed, directly or through
   other chunks, or when it's in a group that's lost.
3. An unfamiliar chunk that has gone stale is never carried into the new file. After any edit, the
   chunks that a kept one depends on are as they were, inside groups with the same tags as before.
4. A file with an unfamiliar required chunk can be inspected, but never edited.
5. Apart from what I asked to remove, replace or leave behind, I lose no familiar chunk. Every
   unfamiliar chunk that I lose is listed once, unless I named it by its own path, or it's outside
   the chunk that I extract.
6. No file that I already have is ever changed, and a new one is either whole or not there.
7. A file that's written reads back as the same tree.
8. A `dropped` line names only a chunk that I lose, and its reason is true.
9. A chunk that I move or extract is in the new file.
10. A `stale` line is printed for exactly the familiar chunks that were carried over stale, and its
    reason is true.
11. A script is all or nothing. The new file has every step, made on the chunks that I named in the
    original, and the rules above hold between the two files.
12. A script of one step gives the same file, list and exit code as that step's own command.
13. A dry run writes nothing, and prints just what the real run would.
14. Nothing from outside the chunk that I extract is in the new file, or gets a line in the list.
15. Extracting a file's only top-level chunk gives the same file, byte for byte.
16. A commented-out step's chunks never join another step.
17. If a script succeeds, every chunk that its steps add is in the new file.

## Other rules
- No tag is built in. Each run lists the familiar ones with `--known`.
- Staleness passes through familiar chunks too. If THMB depends on NORM and NORM on MESH, a change
  to MESH drops THMB, even where NORM is familiar and so stays.
- A moved chunk has changed, and so has all that's inside it, since a chunk that depends on it may
  have recorded where it was. A move that would drop the moved chunk itself is refused.
- The unfamiliar chunks in a stale unfamiliar group go with it, and each is listed. If it holds a
  familiar one, the edit is refused. Listing the group's tag in `--known` lets the edit through.
- You may edit inside an unfamiliar group, and it stays unless something that it depends on changed.
  So its owner has to declare a dependency on its own contents.
- An edit only adds familiar chunks, since nothing could tell whether a new unfamiliar one fits the
  file. To keep a group's unfamiliar chunks, edit its children, and don't replace the whole group.
- An optional unfamiliar chunk may be moved, replaced or removed by its path.
- A dependency is on all the chunks that have a tag, anywhere in the file. There may be none, and
  adding the first is a change. A chunk may name its own tag, and dependencies may form cycles.
- A chunk hasn't changed just because an edit elsewhere shifted its offset or the numbers in its path.
- A familiar chunk gets a `stale` line only for a dependency of its own, and not for holding a stale
  chunk. All the chunks in a replacement count as added, so none gets one, even if it repeats an old
  chunk.
- The tag in a `dropped` or `stale` line, or in a refusal, is the first of the chunk's dependencies
  that the change had reached when the chunk went stale or was dropped.
- A refusal names a chunk by its path in the original file, or a new one by the path that it would
  have. If several familiar chunks would be lost, it names the first.
- A familiar chunk that its own move makes stale is moved, and gets a `stale` line.
- A script may remove a chunk from inside a group that it has moved. "A chunk that a step moves" is
  the one that the step names.
- A script's refusal for an unfamiliar new chunk gives the step's line, and not the outline's. One
  for a moved chunk that would be lost gives the move's. One for a locked file, or for a familiar
  chunk in a stale group, gives none.
- A tab counts as a space in a commented-out step, as it does in a step. If the step above has no
  chunks before the comment, the error is still for the chunk's line below it.
- If a script has several faults, a mistake in its text is reported first, then a locked file, then
  the first step that can't be made. After those come a moved chunk that a later step takes away, a
  new chunk that one does, a familiar chunk that would be dropped, and a moved chunk that would be.
- A step that moves a chunk past identical ones changes no tag, but later steps find it where it
  was put.
- `extract` drops and lists an unfamiliar chunk that it makes stale, even if all that it depends on
  comes along. If that's the chunk that was named, the edit is refused.
- An unfamiliar required chunk anywhere in the file refuses `extract`, even if it would be left behind.
- If `extract` would drop both the chunk that's named and a familiar one inside it, the refusal
  names the familiar one, as for a move.
- A dry run has no NEW, so it can't tell that a name is taken or that the disk is full.
- `save` isn't an edit, so it also works on a file with an unfamiliar required chunk.
- Every command refuses a file whose structure is damaged, and says at which byte.
- Tags are case-sensitive.

### Limits that the owner has accepted
- The list is printed after the save. If it can't be printed, the new file stays, and the exit code
  isn't 0. That's the one exception to rules 5 and 10.
- `build` accepts an empty outline, and makes an empty file. So `chunks outline BAD | chunks build -
  -o NEW` ends with 0 and an empty NEW. `insert` and `replace` refuse one.
- The file has no checksum, so damage to a chunk's own bytes isn't noticed.
- A new file gets the system's usual permissions, so an edit of a private file may be readable by
  others.
- Extracting a chunk from a group that would be stale gives no warning. Only the chunk's own
  dependencies count, and those of what's inside it.
- A script that's cut short in a pipe still runs, if what's left is a valid script. So
  `remove SCEN/OBJT/MESH`, cut after `SCEN`, removes the whole scene from the new file.
- Replacing a whole group prints no `stale` line for a familiar chunk that the replacement repeats,
  even if what it depends on has changed.
- A move may drop a chunk and do nothing else. Moving MESH after a THMB that depends on it drops THMB,
  and leaves MESH where it was.
- A script that removes a chunk, and inserts the same one inside other groups with the same tags, may
  not change its tag. Then what depended on it is kept, with no line.
- Commenting out only a group's line can give its chunks to the group above.
- A script's time grows with its steps times the file's chunks, so very long scripts are slow on a
  large file.
- An interrupted save may leave a hidden file that ends with `.saving~`.
- Extreme depth has the two costs that README.md gives.
