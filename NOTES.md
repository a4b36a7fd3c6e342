# Notes

## Open questions
None.

## Rules that must always hold
1. A file that's written reads back as the same tree. If I save a file without edits, or extract its
   only top-level chunk, the new one is identical, byte for byte.
2. No file that I already have is ever changed, and a new one is either whole or not there.
3. A file with an unfamiliar required chunk can be inspected, but never edited.
4. An unfamiliar chunk is dropped only when something it depends on has changed, directly or through
   other chunks, or when it's in a group that's lost.
5. An unfamiliar chunk that has gone stale is never carried into the new file. After any edit, the
   chunks that a kept one depends on are as they were, inside groups with the same tags as before.
6. Apart from what I asked to remove, replace or leave behind, I lose no familiar chunk. Every chunk
   that I add, move or extract is in the new file, and nothing from outside an extracted one is.
7. The list has one `dropped` line for each unfamiliar chunk that I lose, unless I named it by its own
   path or it's outside the chunk that I extract. It has one `stale` line for each familiar chunk
   that's carried over stale. It has no other line, and every reason is true.
8. A script is all or nothing. The new file has every step, made on the chunks that I named in the
   original, and the rules above hold between the two files.
9. A script of one step gives the same file, list and exit code as that step's own command.
10. A commented-out step's chunks never join another step.
11. A dry run writes nothing, and prints just what the real run would.

## Other rules
These are the ones that neither SPEC.md nor README.md gives.

### Files and dependencies
- Tags are case-sensitive.
- Every command refuses a file whose structure is damaged, and says at which byte.
- `save` isn't an edit, so it also works on a file with an unfamiliar required chunk.
- A dependency is on all the chunks that have a tag, anywhere in the file. There may be none, and
  adding the first is a change. A chunk may name its own tag, and dependencies may form cycles.
- A chunk hasn't changed just because an edit elsewhere shifted its offset or the numbers in its path.
- An optional unfamiliar chunk may be moved, replaced or removed by its path, and you may edit inside
  an unfamiliar group. The group stays unless something that it depends on changed, so its owner has
  to declare a dependency on its own contents.

### Lines and refusals
- A familiar chunk gets a `stale` line only for a dependency of its own, and not for holding a stale
  chunk. It may get one for its own move, and is still moved.
- The tag in a line or a refusal is the first of the chunk's dependencies that the change had reached
  when the chunk went stale or was dropped.
- A refusal names a chunk by its path in the original file, or a new one by the path that it would
  have. If several familiar chunks would be lost, it names the first. If a move or an extraction
  would drop both its own chunk and a familiar one, it names the familiar one.
- A dry run has no NEW, so it can't tell that a name is taken or that the disk is full.

### Scripts
- A script may remove a chunk from inside a group that it has moved. "A chunk that a step moves" is
  the one that the step names.
- A step that moves a chunk past identical ones changes no tag, but later steps find it where it
  was put.
- If a script has several faults, a mistake in its text is reported first, then a locked file, then
  the first step that can't be made. After those come a moved chunk that a later step takes away, a
  new chunk that one does, a familiar chunk that would be dropped, and a moved chunk that would be.
- A refusal for an unfamiliar new chunk gives the step's line, and not the outline's. One for a moved
  chunk that would be lost gives the move's. One for a locked file, or for a familiar chunk in a stale
  group, gives none.
- A tab counts as a space in a commented-out step, as it does in a step. If the step above has no
  chunks before the comment, the error is still for the chunk's line below it.

### Limits that the owner has accepted
- The list is printed after the save. If it can't be printed, the new file stays, and the exit code
  isn't 0. That's the one exception to rule 7.
- `build` accepts an empty outline, and makes an empty file. So `chunks outline BAD | chunks build -
  -o NEW` ends with 0 and an empty NEW. `insert` and `replace` refuse one.
- A script that's cut short in a pipe still runs, if what's left is a valid script. So
  `remove SCEN/OBJT/MESH`, cut after `SCEN`, removes the whole scene from the new file.
- The file has no checksum, so damage to a chunk's own bytes isn't noticed.
- A new file gets the system's usual permissions, so an edit of a private file may be readable by
  others.
- Extracting a chunk from a group that would be stale gives no warning. Only the chunk's own
  dependencies count, and those of what's inside it.
- All the chunks in a replacement count as added. So replacing a whole group prints no `stale` line
  for a familiar chunk that it repeats, and loses the group's unfamiliar chunks. To avoid both, edit
  its children.
- A move may drop a chunk and do nothing else. Moving MESH after a THMB that depends on it drops THMB,
  and leaves MESH where it was.
