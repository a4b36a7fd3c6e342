# Reviews

## 2027-01-06, at 9eb3b64
I found one bug, which is about speed, and no wrong file, wrong list or panic.

### Bug: a script's moves are very slow among chunks with the same bytes
The file has 300,000 blank tiles of 32 by 32 RGB pixels (927 MB), and the script moves 1,000 of them.

```sh
python3 - <<'END'
def chunk(tag, flags, body): return tag + bytes([flags, 0, 0, 0, 0]) + sized(body)
def sized(body): return len(body).to_bytes(8, 'big') + body
tree = chunk(b'SCEN', 2, chunk(b'TILE', 0, bytes(3072)) * 300_000) + chunk(b'PACK', 2, b'')
open('tiles.chunks', 'wb').write(b'\x89CHNK1\r\n' + sized(tree))
END
seq -f 'move SCEN/TILE:%g into PACK' 1000 > moves.txt
chunks apply tiles.chunks moves.txt -k SCEN,TILE,PACK --dry-run
```

**The right answer** comes in a few seconds. README.md says "A thousand steps on 300,000 chunks take
1 to 5 s", and the ticket for scripts (fc800db) asks for "seconds, not minutes".

**The program** took nearly two minutes, and then ended with 0. The same script is quick on a file of
the same size in which each tile begins with its own number:

| Tiles | All blank | Each different |
|-|-|-|
| 300,000 of 3 KB | 110 s | 4.4 s |
| 300,000 of 1 KB | 45 s | 2.6 s |
| 2,000 of 256 KB | 46 s | 1.4 s |

### For the owner to decide
1. **Extracting an object drops an unfamiliar chunk, though all that it depends on comes along.**
   This is the first open question in NOTES.md, and it hits the ticket's main use. SCEN/OBJT holds the
   file's only MESH, and `UVMP depends MESH`. `extract FILE SCEN/OBJT -k SCEN,OBJT,MESH` prints
   `dropped SCEN/OBJT/UVMP (depends on MESH)`, where the ticket says that unfamiliar chunks come
   along. A top-level scene loses its UVMP too, if another scene has a MESH. Adding UVMP to `--known`
   keeps it.
2. **Extracting a chunk from a group that would be stale gives no warning.** The file has MESH, and
   an unfamiliar `PACK depends MESH:` that holds an unfamiliar BLOB. With `-k MESH`, removing MESH drops
   BLOB "in a stale group", and extracting PACK is refused. But extracting PACK/BLOB saves BLOB with no
   MESH, and prints nothing. That follows the rules, since BLOB declares no dependency of its own.
3. **A script that's cut short in a pipe may still run.** Cutting `remove SCEN/OBJT/MESH` after
   `SCEN` removed the whole scene, with exit 0. The original file is safe. NOTES.md accepts a limit
   like this only for an empty outline.
4. **Long scripts are slow on a large file,** even if its chunks all differ. On 300,000 chunks,
   30,000 moves took 50 s, and 30,000 removals took 7 s. The ticket only asks for 1,000 steps.

### What else I tried
- 16,000 random edits, extractions and scripts, on trees with repeated chunks, cycles and tags such as
  `move` and `help`. The files, lists and exit codes matched a separate model of README.md's rules,
  and each dry run matched its real run. `outline` and then `build` gave the same bytes for 4,000 trees.
- Odd outlines and paths: a byte-order mark, CR LF, `#` in quotes, bad escapes, text that isn't ASCII,
  stray slashes, and numbers from 0 to beyond 64 bits.
- A file cut at each byte, altered at each byte, doubled, and read through a link or a pipe.
- A NEW that's the input, a link, a dangling link, a folder or a pipe. Twelve runs with one NEW, a kill
  during a save and then a retry, and a full standard output.
- Extracting from a million chunks, a chunk with two million dependencies, and 32 MB of escaped text.

### Where the claims say less than README.md did
I found these by reading the claims. The program gave the right answers for them in the runs above.
- For a script of several steps, `Workbench.has_draft` doesn't tie the draft's origins to the entries'
  ids. Two chunks with the same tag, declarations and bytes could swap origins, and so could two groups
  with the same tag and declarations, whatever they hold. The list would then name the wrong one, or a
  moved one could be dropped, and every claim would still hold.
- The claims about a dry run are on `edit_file`, and none says that `run` passes it the user's options.
- The claims about places share `ChunkPath.is_top_level` with the code, and it has no claim. A slip
  there could make `into SCEN` mean `into /`.
