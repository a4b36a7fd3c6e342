// These tests run the real main on a simulated machine.
import server/scenarios {
  CommandResult, check_all_or_nothing, check_concurrent, main_host, read_file, read_file_bytes,
  run_command, write_file,
}

fn tiny_file() -> List<u8> {
  concat([[0x89], "CHNK1\r\n", [0, 0, 0, 0, 0, 0, 0, 17], "HEAD", [1], [0; 12]])
}

// A change to MESH reaches THMB and then INDX, but not NOTE. `with_tool` builds this as chain.
const dependency_chain = """
  HEAD required = "v1"
  SCEN required:
    MESH = "cube"
    MESH = "cone"
    LITE = 00ff
  THMB depends MESH = "picture"
  INDX depends THMB = "index"
  NOTE = "hello"

  """

fn with_tool(scene: fn()) {
  scenarios.run(main, autostart: false, files: [("text", "hello\n")], () => {
    write_file("tiny", tiny_file())
    build("chain", dependency_chain)
    scene()
  })
}

// The edits in these tests take every other tag as unfamiliar.
const known = "-k HEAD,SCEN,OBJT,LEFT,RITE,MESH,LITE,NORM"
const to_new = "{known} -o new"

fn build(name: Str, outline: Str) {
  expect run_command("build - -o {name}", input: outline) == CommandResult {}
}

fn files_on_disk() -> Map<Text, List<u8>> {
  var files = Map<Text, List<u8>>()
  main_host().edit_disk(disk => { files = disk.files })
  files
}

// Builds a file named old from an outline, and runs an edit that saves the result as new. A dry run
// comes first, and has to say the same and write nothing.
fn run_edit(outline: Str, command: Str, input: Str = "") -> CommandResult {
  build("old", outline)
  before = files_on_disk()
  tried = run_command("{command} {known} --dry-run", input: input)
  expect files_on_disk() == before
  expect run_command("{command} {to_new}", input: input) == tried
  expect (files_on_disk() == before) == (tried.exit_code != 0)
  expect read_file_bytes("old") == before.get("old")
  tried
}

fn prints(lines: [Text]) -> CommandResult {
  CommandResult { stdout: lines.map(line => "{line}\n").join("") }
}

fn failure(exit_code: u8, message: Str) -> CommandResult {
  CommandResult { exit_code, stderr: "chunks: {message}\n" }
}

test "a file saved without edits is identical" with scenarios {
  with_tool(() => {
    expect run_command("save tiny -o new") == CommandResult {}
    expect read_file_bytes("new") == tiny_file()
  })
}

test "a missing or damaged file is reported, and nothing is written" with scenarios {
  with_tool(() => {
    expect run_command("save gone -o new") == failure(2, "gone: no such file or folder")
    expect run_command("save text -o new") == failure(2, "text: byte 0: this isn't a chunk file")
    expect read_file_bytes("new") is none
  })
}

test "a file that exists is never overwritten" with scenarios {
  with_tool(() => {
    expect run_command("save tiny -o text") == failure(3, "text: it already exists")
    expect read_file("text") == "hello\n"
  })
}

test "whatever fails, a saved file is whole or missing" with scenarios {
  with_tool(() => check_all_or_nothing("save tiny -o new"))
}

test "a file is built from an outline, and prints as that outline" with scenarios {
  with_tool(() => {
    write_file("tiny.txt", "HEAD required =")
    expect run_command("build tiny.txt -o new") == CommandResult {}
    expect read_file_bytes("new") == tiny_file()
    expect run_command("outline chain") == CommandResult { stdout: dependency_chain }
  })
}

test "a bad outline builds nothing" with scenarios {
  with_tool(() => {
    expect run_command("build text -o new")
      == failure(2, "text: line 1: expected a tag of four letters, digits or underscores")
    expect run_command("build gone -o new") == failure(2, "gone: no such file or folder")
    expect run_command("build tiny -o new") == failure(2, "tiny: the outline isn't UTF-8")
    expect read_file_bytes("new") is none
  })
}

test "the tree shows each chunk's name, length and declarations" with scenarios {
  expected = """
    HEAD (2 bytes, required, unfamiliar)
    SCEN (group, 61 bytes, required)
      MESH:1 (4 bytes)
      MESH:2 (4 bytes)
      LITE (2 bytes)
    THMB (7 bytes, unfamiliar, depends on MESH)
    INDX (5 bytes, unfamiliar, depends on THMB)
    NOTE (5 bytes, unfamiliar)

    """
  with_tool(() => {
    expect run_command("tree chain -k SCEN,MESH --known LITE") == CommandResult { stdout: expected }
    expect run_command("tree chain")
      == CommandResult { stdout: expected.replace(", unfamiliar", "") }
    expect run_command("tree chain -k SCENE").exit_code == 2
  })
}

// What a change to MESH prints for `dependency_chain`.
const chain_drops = "dropped THMB (depends on MESH)\ndropped INDX (depends on THMB)\n"

// Returns the outline of `dependency_chain` with these lines in SCEN, and without what depends on
// MESH.
fn after_mesh_edit(scene: [Str]) -> Text {
  "HEAD required = \"v1\"\nSCEN required:\n  {scene.join("\n  ")}\nNOTE = \"hello\"\n"
}

test "removing a chunk drops and lists what went stale, and leaves the original" with scenarios {
  with_tool(() => {
    expect run_command("remove chain SCEN/MESH:1 {to_new}") == CommandResult { stdout: chain_drops }
    expect run_command("outline new").stdout == after_mesh_edit([`MESH = "cone"`, "LITE = 00ff"])
    expect run_command("outline chain").stdout == dependency_chain
  })
}

test "unfamiliar chunks are carried through an edit that they don't depend on" with scenarios {
  with_tool(() => {
    expect run_command("remove chain SCEN/LITE {to_new}") == CommandResult {}
    expect run_command("outline new").stdout == dependency_chain.replace("  LITE = 00ff\n", "")
  })
}

test "a dropped chunk is listed by its path in the original file" with scenarios {
  with_tool(() => {
    build("two", "SCEN:\n MESH =\nSCEN:\n CACH depends MESH:\n  BLOB =")
    expect run_command("remove two SCEN:1 {to_new}").stdout
      == "dropped SCEN:2/CACH (depends on MESH)\ndropped SCEN:2/CACH/BLOB (in a stale group)\n"
  })
}

test "a dropped chunk's reason is a dependency that changed, and never just a cycle"
    with scenarios {
  with_tool(() => {
    text = "MESH =\nAAAA depends LITE,BBBB,MESH =\nBBBB depends BBBB,AAAA ="
    build("cycle", text)
    expect run_command("remove cycle MESH {to_new}").stdout
      == "dropped AAAA (depends on MESH)\ndropped BBBB (depends on AAAA)\n"
  })
}

test "a file with an unfamiliar required chunk is inspected, but not edited" with scenarios {
  command = each(
    "remove locked MESH",
    "remove locked PACK/RIGS",
    "remove locked PACK",
    "insert locked - into /",
    "replace locked MESH -",
    "move locked MESH after PACK",
    "extract locked MESH",
    "extract locked PACK",
  )
  with_tool(() => {
    text = "MESH = 00\nPACK:\n  RIGS required = 01\n"
    build("locked", text)
    expect run_command("{command} {to_new}", input: "MESH = 02")
      == failure(1, "PACK/RIGS is required and unfamiliar, so this file can't be edited")
    expect read_file_bytes("new") is none
    expect run_command("outline locked") == CommandResult { stdout: text }
    expect run_command("tree locked -k MESH").stdout.contains("RIGS (1 byte, required, unfamiliar)")
  })
}

test "an edit that would lose a familiar chunk is refused" with scenarios {
  with_tool(() => {
    build("packed", "MESH =\nPACK depends MESH:\n LITE =")
    expect run_command("remove packed MESH {to_new}")
      == failure(1, "PACK/LITE would be lost with PACK, which is unfamiliar and depends on MESH")
    expect read_file_bytes("new") is none
  })
}

test "a chunk that would be lost is named by its path in the original file" with scenarios {
  with_tool(() => {
    text = "PACK:\n MESH =\nPACK depends MESH:\n LITE = 01\nPACK:\n LITE = 02"
    build("packed", text)

    // After the edit it would be PACK:1/LITE, and the other one would be PACK:2/LITE.
    expect run_command("remove packed PACK:1 {to_new}").stderr.starts_with("chunks: PACK:2/LITE ")
  })
}

test "a new chunk that would be lost is named by the path that it would have" with scenarios {
  with_tool(() => {
    build("packed", "PACK depends MESH:")
    expect run_command("insert packed - into PACK {to_new}", input: "MESH =").stderr
      .starts_with("chunks: PACK/MESH would be lost")
  })
}

test "a path that doesn't name one chunk edits nothing" with scenarios {
  with_tool(() => {
    expect run_command("remove chain GONE/MESH {to_new}")
      == failure(2, "GONE: there's no such chunk")
    expect run_command("remove chain / {to_new}")
      == failure(2, "/: this is the whole file, and not a chunk")
    expect run_command("remove chain SCEN/MESH {to_new}")
      == failure(2, "SCEN/MESH: several chunks have this path, so add a number such as :1")
    expect read_file_bytes("new") is none
  })
}

test "whatever fails, an edited file is whole or missing" with scenarios {
  with_tool(() => check_all_or_nothing("remove chain SCEN/MESH:1 {to_new}"))
}

test "of two edits that write the same file at once, only one succeeds" with scenarios {
  with_tool(() => check_concurrent("remove chain NOTE {to_new}", "remove chain SCEN {to_new}"))
}

test "chunks are inserted before, after or into another" with scenarios {
  (cube, cone, ball, lite) = (`MESH = "cube"`, `MESH = "cone"`, `MESH = "ball"`, "LITE = 00ff")
  (place, scene) = each(
    ("before SCEN/MESH:1", [ball, cube, cone, lite]),
    ("after SCEN/MESH:1", [cube, ball, cone, lite]),
    ("into SCEN", [cube, cone, lite, ball]),
  )
  with_tool(() => {
    expect run_command("insert chain - {place} {to_new}", input: ball)
      == CommandResult { stdout: chain_drops }
    expect run_command("outline new").stdout == after_mesh_edit(scene)
  })
}

test "a replacement changes only what's different in it" with scenarios {
  scene = "SCEN required:\n MESH = \"cube\"\n MESH = \"cone\"\n LITE = 01"
  with_tool(() => {
    expect run_command("replace chain SCEN - {to_new}", input: scene) == CommandResult {}
    expect run_command("outline new").stdout == dependency_chain.replace("00ff", "01")
  })
}

test "replacing a chunk's bytes or its declarations changes it" with scenarios {
  mesh = each(`MESH = "ball"`, `MESH required = "cone"`, `MESH depends LITE = "cone"`)
  with_tool(() => {
    expect run_command("replace chain SCEN/MESH:2 - {to_new}", input: mesh)
      == CommandResult { stdout: chain_drops }
    expect run_command("outline new").stdout
      == after_mesh_edit([`MESH = "cube"`, mesh, "LITE = 00ff"])
  })
}

test "an insertion needs some chunks, all familiar, and a place that can hold them" with scenarios {
  with_tool(() => {
    expect run_command("insert chain - into / {to_new}")
      == failure(2, "-: the outline has no chunks")
    expect run_command("insert chain - into / {to_new}", input: "SCEN:\n RIGS =")
      == failure(1, "an edit only adds familiar chunks, and --known doesn't list RIGS")
    expect run_command("insert chain - into HEAD {to_new}", input: "MESH =")
      == failure(2, "HEAD: this chunk holds bytes, so no chunk can go into it")
    expect read_file_bytes("new") is none
  })
}

test "a moved chunk has changed" with scenarios {
  with_tool(() => {
    expect run_command("move chain SCEN/MESH:2 after SCEN/LITE {to_new}")
      == CommandResult { stdout: chain_drops }
    expect run_command("outline new").stdout
      == after_mesh_edit([`MESH = "cube"`, "LITE = 00ff", `MESH = "cone"`])
  })
}

test "a move that would drop the chunk that it moves is refused" with scenarios {
  (text, path, place) = each(
    // SCEN would come out the same, and yet HASH would be dropped for it.
    ("SCEN:\n MESH =\nTHMB depends SCEN =\nHASH depends SCEN =", "THMB", "into SCEN"),
    ("SCEN:\n THMB depends SCEN =\nPACK:\nHASH depends PACK =", "SCEN/THMB", "into PACK"),
    // NOTE depends on nothing.
    ("PACK depends NOTE:\nNOTE =", "NOTE", "into PACK"),
  )
  with_tool(() => {
    build("old", text)
    expect run_command("move old {path} {place} {to_new}")
      == failure(1, "{path} would be dropped as stale by this move, so it can't be moved there")
    expect read_file_bytes("new") is none
  })
}

test "an unfamiliar chunk is moved if it stays fresh, and what depends on it is dropped"
    with scenarios {
  with_tool(() => {
    expect run_command("move chain THMB into SCEN {to_new}")
      == CommandResult { stdout: "dropped INDX (depends on THMB)\n" }
    expect run_command("outline new").stdout
      == dependency_chain
        .replace("THMB depends", "  THMB depends")
        .replace("INDX depends THMB = \"index\"\n", "")
  })
}

test "a group can't be moved into itself" with scenarios {
  place = each("into SCEN", "before SCEN/MESH:1", "after SCEN/LITE")
  with_tool(() => {
    expect run_command("move chain SCEN {place} {to_new}")
      == failure(2, "SCEN: a group can't be moved into itself")
  })
}

test "an edit that changes nothing drops nothing" with scenarios {
  command =
    each("move chain SCEN after HEAD", "move chain SCEN before SCEN", "replace chain SCEN/MESH:1 -")
  with_tool(() => {
    expect run_command("{command} {to_new}", input: `MESH = "cube"`) == CommandResult {}
    expect read_file_bytes("new") == read_file_bytes("chain")
  })
}

// SCEN holds unfamiliar chunks at two depths, which are lost if it's removed or replaced.
const unfamiliar_contents = """
  SCEN:
    LEFT:
      MESH = "cube"
    RITE:
    NOTE = "review"
    XTRA:
      BLOB = 00
  THMB depends MESH = "picture"
  NORM required depends MESH = "normals"
  INDX depends NORM = "index"

  """

test "the unfamiliar chunks in a replaced group are listed, at any depth" with scenarios {
  with_tool(() => {
    expect run_edit(
      unfamiliar_contents,
      "replace old SCEN -",
      "SCEN:\n LEFT:\n  MESH = \"cube\"\n RITE:",
    )
      == prints([
        "dropped SCEN/NOTE (in a replaced group)",
        "dropped SCEN/XTRA (in a replaced group)",
        "dropped SCEN/XTRA/BLOB (in a replaced group)",
      ])
    expect run_command("outline new").stdout
      == unfamiliar_contents.replace("  NOTE = \"review\"\n  XTRA:\n    BLOB = 00\n", "")
  })
}

test "a removed group's contents are listed, but not the group that was named" with scenarios {
  with_tool(() => {
    expect run_edit(unfamiliar_contents, "remove old SCEN/XTRA")
      == prints(["dropped SCEN/XTRA/BLOB (in a removed group)"])
  })
}

test "a removed group's contents are listed where it stood, whatever they depend on"
    with scenarios {
  text = "THMB depends MESH =\nSCEN:\n MESH =\n LEFT:\n  CACH depends MESH =\nTHMB depends CACH ="
  with_tool(() => {
    expect run_edit(text, "remove old SCEN") == prints([
      "dropped THMB:1 (depends on MESH)",
      "dropped SCEN/LEFT/CACH (in a removed group)",
      "dropped THMB:2 (depends on CACH)",
    ])
  })
}

test "a replacement changes a chunk that it puts inside groups with other tags" with scenarios {
  regrouped = each(
    "SCEN:\n RITE:\n  LEFT:\n   MESH =",
    "SCEN:\n RITE:\n  RITE:\n   MESH =",
    "SCEN:\n LEFT:\n  LEFT:\n   MESH =\n  RITE:",
    "NORM:\n LEFT:\n  RITE:\n   MESH =",
  )
  text = "SCEN:\n LEFT:\n  RITE:\n   MESH =\nTHMB depends MESH ="
  with_tool(() => {
    expect run_edit(text, "replace old SCEN -", regrouped)
      == prints(["dropped THMB (depends on MESH)"])
  })
}

test "a chunk that passes its siblings, or lands in groups with the same tags, hasn't changed"
    with scenarios {
  rearranged = each(
    "SCEN:\n LEFT:\n  NORM =\n  MESH =\n LEFT:",
    "SCEN:\n LEFT:\n  NORM =\n LEFT:\n  MESH =",
    "SCEN:\nSCEN required:\n LEFT:\n  MESH =",
  )
  text = "SCEN:\n LEFT:\n  MESH =\n  NORM =\n LEFT:\nTHMB depends MESH ="
  with_tool(() => {
    expect run_edit(text, "replace old SCEN -", rearranged) == prints([])
    expect run_command("outline new").stdout.ends_with("THMB depends MESH = \"\"\n")
  })
}

test "a refusal names the group that would be dropped, and why" with scenarios {
  (removed, other) = each((1, 2), (2, 1))
  text = "PACK depends MESH:\n MESH = \"a\"\n MESH = \"b\""
  with_tool(() => {
    expect run_edit(text, "remove old PACK/MESH:{removed}") == failure(
      1,
      "PACK/MESH:{other} would be lost with PACK, which is unfamiliar and depends on MESH",
    )
    expect read_file_bytes("new") is none
  })
}

test "a refusal names the outermost dropped group, by its path in the original file"
    with scenarios {
  text = """
    XTRA:
      PACK:
        MESH =
      PACK depends LEFT,PACK,THMB:
        CACH depends MESH:
          NORM =
    THMB depends MESH =
    """
  group = "XTRA/PACK:2"
  with_tool(() => {
    expect run_edit(text, "remove old XTRA/PACK:1") == failure(
      1,
      "{group}/CACH/NORM would be lost with {group}, which is unfamiliar and depends on PACK",
    )
  })
}

// What a change to MESH prints, in any sample where it reaches INDX through a familiar NORM.
const lines_through_normals: List<Text> = [
  "dropped THMB (depends on MESH)",
  "stale NORM (depends on MESH)",
  "dropped INDX (depends on NORM)",
]

test "a stale familiar chunk stays, and is listed in order among the lost ones" with scenarios {
  (command, reason, scene) = each(
    ("remove old SCEN", "in a removed group", ""),
    ("replace old SCEN -", "in a replaced group", "SCEN:\n  LEFT:\n  RITE:\n    MESH = \"cube\"\n"),
  )
  contents = ["NOTE", "XTRA", "XTRA/BLOB"].map(path => "dropped SCEN/{path} ({reason})")
  with_tool(() => {
    expect run_edit(unfamiliar_contents, command, scene) == prints(contents + lines_through_normals)
    expect run_command("outline new").stdout == "{scene}NORM required depends MESH = \"normals\"\n"
  })
}

test "a chunk that the edit adds isn't listed as stale" with scenarios {
  command = each("replace old SCEN/LEFT/MESH -", "insert old - before NORM")
  with_tool(() => {
    expect run_edit(unfamiliar_contents, command, "MESH = \"cone\"\nNORM depends MESH = \"fresh\"")
      == prints(lines_through_normals)
  })
}

test "a familiar chunk may go stale by its own move, and is listed by its old path" with scenarios {
  with_tool(() => {
    expect run_edit("SCEN:\nNORM depends SCEN =", "move old NORM into SCEN")
      == prints(["stale NORM (depends on SCEN)"])
    expect run_command("outline new").stdout == "SCEN:\n  NORM depends SCEN = \"\"\n"
  })
}

test "a group is stale for its own dependencies, even if the change reaches its contents first"
    with scenarios {
  text = """
    MESH =
    SCEN:
      LEFT depends RITE,INDX:
        NORM depends NORM,MESH =
    THMB depends NORM =
    INDX depends THMB =
    """
  with_tool(() => {
    expect run_edit(text, "remove old MESH") == prints([
      "stale SCEN/LEFT (depends on INDX)",
      "stale SCEN/LEFT/NORM (depends on MESH)",
      "dropped THMB (depends on NORM)",
      "dropped INDX (depends on THMB)",
    ])
  })
}

test "a stale chunk's reason is the one that it would be dropped for" with scenarios {
  (dependencies, cause) = each(("SCEN,MESH", "SCEN"), ("MESH,SCEN", "MESH"), ("THMB,MESH", "MESH"))
  text = "SCEN:\n MESH =\nNORM depends {dependencies} =\nTHMB depends {dependencies} ="
  with_tool(() => {
    expect run_edit(text, "remove old SCEN/MESH")
      == prints(["stale NORM (depends on {cause})", "dropped THMB (depends on {cause})"])
  })
}

test "a move's list is in the original file's order" with scenarios {
  text = "SCEN:\n MESH =\n UVMP depends MESH =\nTHMB depends MESH ="
  with_tool(() => {
    expect run_edit(text, "move old SCEN into /")
      == prints(["dropped SCEN/UVMP (depends on MESH)", "dropped THMB (depends on MESH)"])
  })
}

test "a dry run prints what the real run would, and writes nothing" with scenarios {
  (command, exit_code) = each(
    ("remove chain SCEN/MESH:1", 0),
    ("insert chain - into SCEN", 0),
    ("replace chain SCEN -", 0),
    ("move chain SCEN into /", 0),
    ("move chain THMB into INDX", 2),
    ("remove gone SCEN", 2),
    ("move chain INDX into SCEN -k NOTE", 0),
    ("remove locked HEAD", 1),
  )
  with_tool(() => {
    build("locked", "HEAD =\nRIGS required =")
    before = files_on_disk()
    tried = run_command("{command} {known} --dry-run", input: "MESH =")
    expect files_on_disk() == before
    expect tried.exit_code == exit_code
    expect tried == run_command("{command} {to_new}", input: "MESH =")
  })
}

test "an edit needs either a new file or a dry run" with scenarios {
  options = each("", " -o new --dry-run")
  with_tool(() => {
    expect run_command("remove chain NOTE -k HEAD,SCEN{options}")
      == failure(2, "give either --out or --dry-run, and not both (see --help)")
    expect read_file_bytes("new") is none
  })
}

// Siblings share tags, so one step changes the numbers that a later step's chunks would have.
const numbered_siblings = """
  SCEN:
    MESH = "cube"
    MESH = "cone"
    MESH = "ball"
    NOTE = "review"
    UVMP depends MESH = "map"
  PACK depends LITE:
    LITE = "sun"
    LITE = "lamp"
  THMB depends MESH = "picture"
  NORM depends MESH = "normals"
  INDX depends NORM = "index"

  """

// A script for `numbered_siblings`.
const every_kind_of_step = """
  # Keep the ball and the lamp.
  remove SCEN/MESH:1
  remove SCEN/MESH:2

  remove PACK/LITE:1
  move PACK/LITE:2 into SCEN
  insert after SCEN/MESH:3
    MESH = "ring"
  replace NORM
    NORM depends MESH = "fresh"

  """

test "a script's steps name the original's chunks, and it has one list" with scenarios {
  expected = """
    SCEN:
      MESH = "ball"
      MESH = "ring"
      NOTE = "review"
      LITE = "lamp"
    NORM depends MESH = "fresh"

    """
  with_tool(() => {
    expect run_edit(numbered_siblings, "apply old -", every_kind_of_step) == prints([
      "dropped SCEN/UVMP (depends on MESH)",
      "dropped PACK (depends on LITE)",
      "dropped THMB (depends on MESH)",
      "dropped INDX (depends on NORM)",
    ])
    expect run_command("outline new").stdout == expected
  })
}

test "whatever fails, a script's file is whole or missing" with scenarios {
  with_tool(() => {
    build("old", numbered_siblings)
    write_file("steps", every_kind_of_step)
    check_all_or_nothing("apply old steps {to_new}")
  })
}

test "a script's list is in the original order, without the chunks that it names" with scenarios {
  script = "move NORM before SCEN\nmove SCEN/MESH:3 into /\nremove SCEN/UVMP\nremove SCEN\n"
  with_tool(() => {
    expect run_edit(numbered_siblings, "apply old -", script)
      == prints(["dropped SCEN/NOTE (in a removed group)"] + lines_through_normals)
  })
}

test "a chunk that goes with its group is listed by the step that took it" with scenarios {
  with_tool(() => {
    build("old", "SCEN:\n PACK:\n  BLOB =\n NOTE =")
    script = "remove SCEN/PACK\nreplace SCEN\n MESH ="
    expect run_command("apply old - {to_new}", input: script) == prints([
      "dropped SCEN/PACK/BLOB (in a removed group)",
      "dropped SCEN/NOTE (in a replaced group)",
    ])
  })
}

test "a chunk that's removed and put back hasn't changed" with scenarios {
  script = "remove SCEN/MESH:1\nremove SCEN/NOTE\ninsert before SCEN/MESH:2\n  MESH = \"cube\"\n"
  with_tool(() => {
    expect run_edit(numbered_siblings, "apply old -", script) == prints([])
    expect run_command("outline new").stdout
      == numbered_siblings.replace("  NOTE = \"review\"\n", "")
  })
}

test "a script that's bad input says where, and does nothing" with scenarios {
  (script, message) = each(
    ("# Nothing yet.\n\n", "-: the script has no steps"),
    (
      "remove SCEN\n# That took the meshes too.\nremove SCEN/MESH:1\n",
      "line 3: SCEN/MESH:1: an earlier step has removed or replaced this chunk",
    ),
    ("insert into /\n LITE =\nremove LITE", "line 3: LITE: there's no such chunk"),
    ("\nremove LITE", "line 2: LITE: there's no such chunk"),
    ("remove THMB\nmove NORM onto SCEN", "-: line 2: expected before, after or into"),
    ("remove THMB\nreplace NORM\n NORM = \"a", "-: line 3: the closing quote is missing"),
  )
  with_tool(() => {
    expect run_edit(numbered_siblings, "apply old -", script) == failure(2, message)
  })
}

test "a script that's refused says why, and does nothing" with scenarios {
  (script, message) = each(
    (
      "move NORM into SCEN\nremove SCEN\n",
      "line 1: NORM is moved, but a later step would take it away",
    ),
    (
      "remove INDX\nmove NORM after NORM\nreplace NORM\n NORM =",
      "line 2: NORM is moved, but a later step would take it away",
    ),
    (
      "insert into SCEN\n MESH =\nmove NORM into SCEN\nremove SCEN",
      "line 3: NORM is moved, but a later step would take it away",
    ),
    (
      "move THMB into /\nremove PACK/LITE:1\nreplace SCEN/NOTE\n MESH =\nremove SCEN",
      "line 3: this step's new chunks are in a group that a later step would take away",
    ),
    (
      "remove INDX\ninsert into PACK\n MESH =\nremove PACK/LITE:1\nremove PACK/LITE:2",
      "PACK/MESH would be lost with PACK, which is unfamiliar and depends on LITE",
    ),
    (
      "move THMB into /\nremove SCEN/MESH:1",
      "line 1: THMB is moved, but would then be dropped as stale",
    ),
    (
      "remove INDX\ninsert into /\n RIGS =\nremove GONE",
      "line 2: an edit only adds familiar chunks, and --known doesn't list RIGS",
    ),
    (
      "remove INDX\nremove PACK/LITE:1",
      "PACK/LITE:2 would be lost with PACK, which is unfamiliar and depends on LITE",
    ),
  )
  with_tool(() => {
    expect run_edit(numbered_siblings, "apply old -", script) == failure(1, message)
  })
}

// A step can add to OBJT, and a later one can take it away with SCEN.
const group_in_a_group = """
  SCEN:
    OBJT:
      MESH = "cube"
  LITE = "sun"
  THMB depends MESH = "picture"

  """

test "a chunk's line below a commented-out step is bad input" with scenarios {
  (script, line) = each(
    ("replace LITE\n  LITE = \"lamp\"\n#replace SCEN/OBJT/MESH\n  MESH = \"cone\"\n", 4),
    (
      "insert after LITE\r\n  LITE = \"lamp\"\r\n## insert into SCEN\r\n#   MESH = \"cone\"\r\n\r\n  MESH = \"ring\"\r\n  MESH = \"ball\"\r\n",
      6,
    ),
  )
  message = "this chunk is below a commented-out step, so comment it out too, or restore the step"
  with_tool(() => {
    expect run_edit(group_in_a_group, "apply old -", script)
      == failure(2, "-: line {line}: {message}")
  })
}

test "a step may be commented out with its outline, and other comments are skipped" with scenarios {
  script = """
    # replace the sun
    replace LITE
      LITE = "lamp"
    # replaces the old fire
      # insert more here later
      LITE = "fire"
    # replace SCEN/OBJT/MESH
    #   MESH = "cone"

    """
  with_tool(() => {
    expect run_edit(group_in_a_group, "apply old -", script) == prints([])
    expect run_command("outline new").stdout
      == group_in_a_group.replace("\"sun\"", "\"lamp\"\nLITE = \"fire\"")
  })
}

test "a script is refused if a later step would take away its new chunks" with scenarios {
  (script, line) = each(
    ("# Add a ring.\ninsert into SCEN/OBJT\n  MESH = \"ring\"\nremove SCEN\n", 2),
    (
      "insert after LITE\n  LITE = \"lamp\"\nreplace SCEN/OBJT/MESH\n  MESH = \"cone\"\ninsert into SCEN\n  MESH = \"ring\"\nreplace SCEN\n  SCEN:\n",
      3,
    ),
    ("insert into SCEN\n LITE =\ninsert into SCEN/OBJT\n MESH =\nremove SCEN/OBJT\nremove SCEN", 1),
  )
  message = "this step's new chunks are in a group that a later step would take away"
  with_tool(() => {
    expect run_edit(group_in_a_group, "apply old -", script) == failure(1, "line {line}: {message}")
  })
}

test "new chunks may be beside a removed group, or be moved out of it in time" with scenarios {
  script = """
    insert into SCEN/OBJT
      MESH = "ring"
    insert after SCEN
      LITE = "lamp"
    move SCEN/OBJT into /
    remove SCEN

    """
  expected = """
    LITE = "lamp"
    LITE = "sun"
    OBJT:
      MESH = "cube"
      MESH = "ring"

    """
  with_tool(() => {
    expect run_edit(group_in_a_group, "apply old -", script)
      == prints(["dropped THMB (depends on MESH)"])
    expect run_command("outline new").stdout == expected
  })
}

test "a script can't edit a locked file, even to unlock it" with scenarios {
  with_tool(() => {
    expect run_command("apply chain - -k SCEN -o new", input: "remove HEAD\nremove NOTE")
      == failure(1, "HEAD is required and unfamiliar, so this file can't be edited")
  })
}

test "a script of one step does what that step's command does" with scenarios {
  (command, step, added) = each(
    ("remove old SCEN", "remove SCEN", ""),
    ("remove old PACK/LITE:1", "remove PACK/LITE:1", ""),
    ("move old SCEN into /", "move SCEN into /", ""),
    ("move old SCEN into SCEN", "move SCEN into SCEN", ""),
    ("move old THMB into PACK", "move THMB into PACK", ""),
    ("insert old - into SCEN", "insert into SCEN", " MESH ="),
    ("insert old - into SCEN", "insert into SCEN", " RIGS ="),
    ("replace old SCEN -", "replace SCEN", " SCEN:\n  MESH ="),
    ("replace old SCEN -", "replace SCEN", ""),
  )
  with_tool(() => {
    scripted = run_edit(numbered_siblings, "apply old -", "{step}\n{added}")
    direct = run_command("{command} {known} -o direct", input: added)
    expect (scripted.exit_code, scripted.stdout) == (direct.exit_code, direct.stdout)
    expect read_file_bytes("new") == read_file_bytes("direct")
  })
}

test "a move's dry run lists the moved group's contents where they were" with scenarios {
  with_tool(() => {
    build("old", numbered_siblings)
    expect run_command("move old SCEN into / {known} --dry-run")
      == prints(["dropped SCEN/UVMP (depends on MESH)"] + lines_through_normals)
  })
}

// It has groups and plain chunks at each depth, both familiar and unfamiliar.
const objects_to_extract = """
  HEAD required = "v1"
  SCEN required:
    OBJT:
      MESH = "cube"
    OBJT:
      MESH = "cone"
      NOTE = "review"
    NORM depends MESH = "normals"
  THMB depends MESH = "picture"
  GLOW = 00ff

  """

test "an extracted chunk is the whole new file, and what's left behind isn't listed"
    with scenarios {
  scene = """
    SCEN required:
      OBJT:
        MESH = "cube"
      OBJT:
        MESH = "cone"
        NOTE = "review"
      NORM depends MESH = "normals"

    """
  (path, expected) = each(
    ("SCEN/OBJT:2", "OBJT:\n  MESH = \"cone\"\n  NOTE = \"review\"\n"),
    ("SCEN", scene),
    ("GLOW", "GLOW = 00ff\n"),
    ("SCEN/OBJT:2/NOTE", "NOTE = \"review\"\n"),
  )
  with_tool(() => {
    expect run_edit(objects_to_extract, "extract old {path}") == prints([])
    expect run_command("outline new").stdout == expected
  })
}

test "an extraction's path has the same errors as a removal's" with scenarios {
  (path, message) = each(
    ("SCEN/OBJT", "SCEN/OBJT: several chunks have this path, so add a number such as :1"),
    ("/", "/: this is the whole file, and not a chunk"),
    ("GONE/MESH", "GONE: there's no such chunk"),
  )
  with_tool(() => {
    expect run_edit(objects_to_extract, "extract old {path}") == failure(2, message)
    expect run_command("remove old {path} {to_new}") == failure(2, message)
  })
}

test "an extraction never overwrites a file" with scenarios {
  with_tool(() => {
    expect run_edit(objects_to_extract, "extract old SCEN") == prints([])
    before = files_on_disk()
    expect run_command("extract old GLOW {to_new}") == failure(3, "new: it already exists")
    expect files_on_disk() == before
  })
}

test "extracting the only top-level chunk gives the same file" with scenarios {
  text = "PACK depends MESH,GONE:\n MESH = 01\n UVMP depends MESH,PACK =\n NORM depends UVMP ="
  with_tool(() => {
    expect run_edit(text, "extract old PACK") == prints([])
    expect read_file_bytes("new") == read_file_bytes("old")
  })
}

test "an extraction drops and lists what depends on a chunk that's left behind" with scenarios {
  text = """
    SCEN:
      MESH =
    SCEN:
      MESH = 01
      OBJT = 02
      CACH depends MESH:
        BLOB =
      NORM depends GLOW =
      INDX depends NORM =
      UVMP depends OBJT,GONE = 03
    GLOW =
    THMB depends MESH =
    """
  with_tool(() => {
    expect run_edit(text, "extract old SCEN:2") == prints([
      "dropped SCEN:2/CACH (depends on MESH)",
      "dropped SCEN:2/CACH/BLOB (in a stale group)",
      "stale SCEN:2/NORM (depends on GLOW)",
      "dropped SCEN:2/INDX (depends on NORM)",
    ])
    expect run_command("outline new").stdout
      == "SCEN:\n  MESH = 01\n  OBJT = 02\n  NORM depends GLOW = \"\"\n  UVMP depends OBJT,GONE = 03\n"
  })
}

test "a chunk that's extracted from its groups has changed, and so has what's in it"
    with scenarios {
  text = "SCEN:\n OBJT:\n  MESH = 01\n  UVMP depends MESH = 02\n  NOTE depends GONE = 03"
  (option, verdict, kept) =
    each(("", "dropped", ""), (" -k UVMP", "stale", "  UVMP depends MESH = 02\n"))
  with_tool(() => {
    expect run_edit(text, "extract old SCEN/OBJT{option}")
      == prints(["{verdict} SCEN/OBJT/UVMP (depends on MESH)"])
    expect run_command("outline new").stdout
      == "OBJT:\n  MESH = 01\n{kept}  NOTE depends GONE = 03\n"
  })
}

test "an extraction that would drop its own chunk, or a familiar one, is refused" with scenarios {
  text = "MESH =\nTHMB depends GONE,MESH =\nSCEN:\n PACK depends MESH:\n  NORM ="
  loss = "SCEN/PACK/NORM would be lost with SCEN/PACK, which is unfamiliar and depends on MESH"
  (path, message) = each(
    ("THMB", "THMB is unfamiliar and depends on MESH, so it would be stale in a file of its own"),
    ("SCEN", loss),
    ("SCEN/PACK", loss),
  )
  with_tool(() => {
    expect run_edit(text, "extract old {path}") == failure(1, message)
  })
}

test "a familiar chunk is extracted even if that makes it stale" with scenarios {
  with_tool(() => {
    expect run_edit(objects_to_extract, "extract old SCEN/NORM")
      == prints(["stale SCEN/NORM (depends on MESH)"])
    expect run_command("outline new").stdout == "NORM depends MESH = \"normals\"\n"
  })
}

test "extract isn't a step in a script" with scenarios {
  steps = "remove PATH, move PATH PLACE TARGET, insert PLACE TARGET or replace PATH"
  with_tool(() => {
    expect run_edit(numbered_siblings, "apply old -", "extract SCEN")
      == failure(2, "-: line 1: expected {steps}")
  })
}

test "whatever fails, an extracted file is whole or missing" with scenarios {
  with_tool(() => check_all_or_nothing("extract chain SCEN {to_new}"))
}

test "one nested file is built, saved, inspected and edited in each way" with scenarios {
  text = """
    HEAD required = "v1"
    SCEN:
      OBJT:
        MESH = "cube"
        UVMP depends MESH = 00ff
      CACH depends LITE:
        BLOB = "x"
    LITE = "sun"
    THMB depends SCEN = "picture"

    """
  (all_but_head, all) = ("-k SCEN,OBJT,MESH,LITE", "-k HEAD,SCEN,OBJT,MESH,LITE")
  with_tool(() => {
    write_file("project.txt", text)
    expect run_command("build project.txt -o v1") == prints([])
    expect run_command("save v1 -o copy") == prints([])
    expect read_file_bytes("copy") == read_file_bytes("v1")
    expect run_command("tree copy {all_but_head}") == prints([
      "HEAD (2 bytes, required, unfamiliar)",
      "SCEN (group, 100 bytes)",
      "  OBJT (group, 44 bytes)",
      "    MESH (4 bytes)",
      "    UVMP (2 bytes, unfamiliar, depends on MESH)",
      "  CACH (group, 18 bytes, unfamiliar, depends on LITE)",
      "    BLOB (1 byte, unfamiliar)",
      "LITE (3 bytes)",
      "THMB (7 bytes, unfamiliar, depends on SCEN)",
    ])

    // No step is to blame for a locked file, so the message has no line.
    expect run_command("apply v1 - {all_but_head} -o v2", input: "remove LITE\n")
      == failure(1, "HEAD is required and unfamiliar, so this file can't be edited")
    expect run_command("insert v1 - after LITE {all} -o v2", input: "LITE = \"lamp\"\n") == prints([
      "dropped SCEN/CACH (depends on LITE)",
      "dropped SCEN/CACH/BLOB (in a stale group)",
      "dropped THMB (depends on SCEN)",
    ])
    expect run_command("move v1 THMB into SCEN {all} -o v3")
      == failure(1, "THMB would be dropped as stale by this move, so it can't be moved there")

    script = "remove SCEN/OBJT/UVMP\nmove THMB before SCEN\n"
    expect run_command("apply v1 - {all} --dry-run", input: script)
      == failure(1, "line 2: THMB is moved, but would then be dropped as stale")
    expect run_command("extract v1 SCEN/OBJT {all} -o object")
      == prints(["dropped SCEN/OBJT/UVMP (depends on MESH)"])
  })
}

test "a script of one step gives its line just if that step is to blame" with scenarios {
  (step, exit_code, message) = each(
    ("remove LITE", 2, "line 2: LITE: there's no such chunk"),
    (
      "insert into /\n RIGS =",
      1,
      "line 2: an edit only adds familiar chunks, and --known doesn't list RIGS",
    ),
    (
      "move THMB into SCEN",
      1,
      "line 2: THMB would be dropped as stale by this move, so it can't be moved there",
    ),
    (
      "remove MESH",
      1,
      "PACK/LITE would be lost with PACK, which is unfamiliar and depends on MESH",
    ),
  )
  text = "SCEN:\nTHMB depends SCEN =\nMESH =\nPACK depends MESH:\n LITE ="
  with_tool(() => {
    expect run_edit(text, "apply old -", "# One step.\n{step}") == failure(u8(exit_code), message)
  })
}
