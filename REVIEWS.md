# Reviews

## 2027-01-06, at 9eb3b64
I found one bug, which is about speed, and no wrong file, wrong list or panic.

### Bug: a script's moves are very slow among chunks with the same bytes
The file has 300,000 blank tiles of 32 by 32 RGB pixels (927 MB), and the script moves 1,000 of them.

```sh
python3 - <<'END'
def chunk(tag, flags, body): return tag + bytes([flags, 0, 0, 0, 0]) + sized(body)
def sized(body): return len(body).to_bytes(8, 'big') + body
tree = chunk(b'SCEN', 2, chunk(b'TILE', 0, bytes(3072)) * 300_000) + chunk(b'PACK', 2, b'')
open('tiles.chunks', 'wb').write(b'\x89CHNK1\r\n' + sized(tree))
END
seq -f 'move SCEN/TILE:%g into PACK' 1000 > moves.txt
chunks apply tiles.chunks moves.txt -k SCEN,TILE,PACK --dry-run
```

**The right answer** comes in a few seconds. README.md says "A thousand steps on 300,000 chunks take
1 to 5 s", and the ticket for scripts (fc800db) asks for "seconds, not minutes".

**The program** took nearly two minutes, and then ended with 0. The same script is quick on a file of
the same size in which each tile begins with its own number:

| Tiles | All blank | Each different |
|-|-|-|
| 300,000 of 3 KB | 110 s | 4.4 s |
| 300,000 of 1 KB | 45 s | 2.6 s |
| 2,000 of 256 KB | 46 s | 1.4 s |

### For the owner to decide
1. **Extracting an object drops an unfamiliar chunk, though all that it depends on comes along.**
   This is the first open question in NOTES.md, and it hits the ticket's main use. SCEN/OBJT holds the
   file's only MESH, and `UVMP depends MESH`. `extract FILE SCEN/OBJT -k SCEN,OBJT,MESH` prints
   `dropped SCEN/OBJT/UVMP (depends on MESH)`, where the ticket says that unfamiliar chunks come
   along. A top-level scene loses its UVMP too, if another scene has a MESH. Adding UVMP to `--known`
   keeps it.
2. **Extracting a chunk from a group that would be stale gives no warning.** The file has MESH, and
   an unfamiliar `PACK depends MESH:` that holds an unfamiliar BLOB. With `-k MESH`, removing MESH drops
   BLOB "in a stale group", and extracting PACK is refused. But extracting PACK/BLOB saves BLOB with no
   MESH, and prints nothing. That follows the rules, since BLOB declares no dependency of its own.
3. **A script that's cut short in a pipe may still run.** Cutting `remove SCEN/OBJT/MESH` after
   `SCEN` removed the whole scene, with exit 0. The original file is safe. NOTES.md accepts a limit
   like this only for an empty outline.
4. **Long scripts are slow on a large file,** even if its chunks all differ. On 300,000 chunks,
   30,000 moves took 50 s, and 30,000 removals took 7 s. The ticket only asks for 1,000 steps.

### What else I tried
- 16,000 random edits, extractions and scripts, on trees with repeated chunks, cycles and tags such as
  `move` and `help`. The files, lists and exit codes matched a separate model of README.md's rules,
  and each dry run matched its real run. `outline` and then `build` gave the same bytes for 4,000 trees.
- Odd outlines and paths: a byte-order mark, CR LF, `#` in quotes, bad escapes, text that isn't ASCII,
  stray slashes, and numbers from 0 to beyond 64 bits.
- A file cut at each byte, altered at each byte, doubled, and read through a link or a pipe.
- A NEW that's the input, a link, a dangling link, a folder or a pipe. Twelve runs with one NEW, a kill
  during a save and then a retry, and a full standard output.
- Extracting from a million chunks, a chunk with two million dependencies, and 32 MB of escaped text.

### Where the claims say less than README.md did
I found these by reading the claims. The program gave the right answers for them in the runs above.
- For a script of several steps, `Workbench.has_draft` doesn't tie the draft's origins to the entries'
  ids. Two chunks with the same tag, declarations and bytes could swap origins, and so could two groups
  with the same tag and declarations, whatever they hold. The list would then name the wrong one, or a
  moved one could be dropped, and every claim would still hold.
- The claims about a dry run are on `edit_file`, and none says that `run` passes it the user's options.
- The claims about places share `ChunkPath.is_top_level` with the code, and it has no claim. A slip
  there could make `into SCEN` mean `into /`.

## 2027-01-06, a second review, at eba0924
I looked where the review above didn't, and found no new bug. The code hasn't changed since then, so
its bug and its four questions are still open.

### For the owner to decide
The first five follow the written rules, and each run ends with 0.

1. **Replacing a whole group hides a stale familiar chunk.** SCEN holds `MESH = "cube"` and
   `NORM depends MESH`, all familiar. Replacing SCEN/MESH with `"cone"` prints
   `stale SCEN/NORM (depends on MESH)`. Changing that word in SCEN's outline, and replacing SCEN, gives
   the same file and prints nothing, since NORM counts as added.
2. **A move can drop a chunk and do nothing else.** The file has only MESH, and then an unfamiliar
   `THMB depends MESH`. `move FILE MESH after THMB -k MESH` drops and lists THMB, so MESH ends up just
   where it was. `move FILE THMB before MESH` asks for the same order, and keeps both.
3. **A script can lose its own new chunks without a word.** `insert into SCEN`, and then
   `replace SCEN` or `remove SCEN`, saves a file without the inserted chunk. A moved chunk that's
   taken away like that is refused.
4. **Commenting out a step's line gives its outline to the step above.** This script adds a second
   MESH after LITE, and so drops `THMB depends MESH`:
   ```
   replace LITE
     LITE = 01
   #replace MESH
     MESH = 01
   ```
5. **A script can take a mesh from one object to another, and keep what depended on it.** OBJT:1
   holds the only MESH and an unfamiliar `UVMP depends MESH`. Removing that MESH and inserting the same
   bytes into OBJT:2 leaves UVMP alone in OBJT:1, and prints nothing. It's the limit that README.md
   gives for groups with the same tags.
6. **README.md's figure for memory is too low.** It says that an edit or a script takes about 3 GB for
   a 1 GB chunk. Removing a small chunk after it took 3 GB, but a script that removes two took 4 GB.
   Replacing it from a hex outline took 4 GB, and 6 GB in a script of two steps.
7. **Ctrl-C during a save leaves a hidden file,** `.NEW.….saving~`, with what was written so far. So
   does SIGTERM. NEW is rightly missing, but README.md doesn't mention the leftover.

### What else I tried
- Messages and `tree`: 8,000 random trees and scripts, many with several faults, and with comments
  and CR LF. The output of `tree`, the fault that's reported first, its line number and its path
  matched a separate model of NOTES.md. For a refusal about staleness, I only checked that it names
  an unfamiliar chunk that's moved at that line, or one that has that dependency.
- The command line: repeated, joined, misspelled and misplaced options, and `-o --dry-run`. File names
  that aren't UTF-8, have a line break, are 255 bytes long, or have `..` after a link.
- Closed standard streams, a folder as an outline, and limits on a file's size and on open files.
- An input that's renamed over, emptied or rewritten as a run starts. Each run saved one whole version
  or refused. A NEW that another program creates during the save is left as it is.
- A chunk file, its chunks and its outline, each stored as another chunk's bytes. Outlines with Unicode
  spaces, NUL bytes, and declarations that are run together or out of order.
- `tree`, `save` and `extract` on a chunk of over 4 GiB, and a 2 GiB outline through a file and a pipe.
- Speed: 300,000 chunks with 101 dependencies each, and 1,000 removals or replacements among 300,000
  identical or nearly identical 1 KB chunks, took under 4 s. A script of 200,000 insertions took 11 s.
