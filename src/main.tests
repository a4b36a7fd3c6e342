// The tests in commands/ run the real main on a simulated machine. These are their helpers, the
// samples that they share, and one test that goes through most of the commands.
import server/scenarios { CommandResult, main_host, read_file_bytes, run_command, write_file }

// ## Running commands

pub fn with_tool(scene: fn()) {
  scenarios.run(main, autostart: false, files: [("text", "hello\n")], () => {
    write_file("tiny", tiny_file())
    build("chain", dependency_chain)
    scene()
  })
}

// The edits in these tests take every other tag as unfamiliar.
pub const known = "-k HEAD,SCEN,OBJT,LEFT,RITE,MESH,LITE,NORM"
pub const to_new = "{known} -o new"

pub fn build(name: Str, outline: Str) {
  expect run_command("build - -o {name}", input: outline) == CommandResult {}
}

pub fn files_on_disk() -> Map<Text, List<u8>> {
  var files = Map<Text, List<u8>>()
  main_host().edit_disk(disk => { files = disk.files })
  files
}

// Builds a file named old from an outline, and runs an edit that saves the result as new. A dry run
// comes first, and has to say the same and write nothing.
pub fn run_edit(outline: Str, command: Str, input: Str = "") -> CommandResult {
  build("old", outline)
  before = files_on_disk()
  tried = run_command("{command} {known} --dry-run", input: input)
  expect files_on_disk() == before
  expect run_command("{command} {to_new}", input: input) == tried
  expect (files_on_disk() == before) == (tried.exit_code != 0)
  expect read_file_bytes("old") == before.get("old")
  tried
}

pub fn prints(lines: [Text]) -> CommandResult {
  CommandResult { stdout: lines.map(line => "{line}\n").join("") }
}

pub fn failure(exit_code: u8, message: Str) -> CommandResult {
  CommandResult { exit_code, stderr: "chunks: {message}\n" }
}

// ## Samples

pub fn tiny_file() -> List<u8> {
  concat([[0x89], "CHNK1\r\n", [0, 0, 0, 0, 0, 0, 0, 17], "HEAD", [1], [0; 12]])
}

// A change to MESH reaches THMB and then INDX, but not NOTE. `with_tool` builds this as chain.
pub const dependency_chain = """
  HEAD required = "v1"
  SCEN required:
    MESH = "cube"
    MESH = "cone"
    LITE = 00ff
  THMB depends MESH = "picture"
  INDX depends THMB = "index"
  NOTE = "hello"

  """

// Siblings share tags, so one step changes the numbers that a later step's chunks would have.
pub const numbered_siblings = """
  SCEN:
    MESH = "cube"
    MESH = "cone"
    MESH = "ball"
    NOTE = "review"
    UVMP depends MESH = "map"
  PACK depends LITE:
    LITE = "sun"
    LITE = "lamp"
  THMB depends MESH = "picture"
  NORM depends MESH = "normals"
  INDX depends NORM = "index"

  """

// What a change to MESH prints, in any sample where it reaches INDX through a familiar NORM.
pub const lines_through_normals: List<Text> = [
  "dropped THMB (depends on MESH)",
  "stale NORM (depends on MESH)",
  "dropped INDX (depends on NORM)",
]

// ## From end to end

test "one nested file is built, saved, inspected and edited in each way" with scenarios {
  text = """
    HEAD required = "v1"
    SCEN:
      OBJT:
        MESH = "cube"
        UVMP depends MESH = 00ff
      CACH depends LITE:
        BLOB = "x"
    LITE = "sun"
    THMB depends SCEN = "picture"

    """
  (all_but_head, all) = ("-k SCEN,OBJT,MESH,LITE", "-k HEAD,SCEN,OBJT,MESH,LITE")
  with_tool(() => {
    write_file("project.txt", text)
    expect run_command("build project.txt -o v1") == prints([])
    expect run_command("save v1 -o copy") == prints([])
    expect read_file_bytes("copy") == read_file_bytes("v1")
    expect run_command("tree copy {all_but_head}") == prints([
      "HEAD (2 bytes, required, unfamiliar)",
      "SCEN (group, 100 bytes)",
      "  OBJT (group, 44 bytes)",
      "    MESH (4 bytes)",
      "    UVMP (2 bytes, unfamiliar, depends on MESH)",
      "  CACH (group, 18 bytes, unfamiliar, depends on LITE)",
      "    BLOB (1 byte, unfamiliar)",
      "LITE (3 bytes)",
      "THMB (7 bytes, unfamiliar, depends on SCEN)",
    ])

    // No step is to blame for a locked file, so the message has no line.
    expect run_command("apply v1 - {all_but_head} -o v2", input: "remove LITE\n")
      == failure(1, "HEAD is required and unfamiliar, so this file can't be edited")
    expect run_command("insert v1 - after LITE {all} -o v2", input: "LITE = \"lamp\"\n") == prints([
      "dropped SCEN/CACH (depends on LITE)",
      "dropped SCEN/CACH/BLOB (in a stale group)",
      "dropped THMB (depends on SCEN)",
    ])
    expect run_command("move v1 THMB into SCEN {all} -o v3")
      == failure(1, "THMB would be dropped as stale by this move, so it can't be moved there")

    script = "remove SCEN/OBJT/UVMP\nmove THMB before SCEN\n"
    expect run_command("apply v1 - {all} --dry-run", input: script)
      == failure(1, "line 2: THMB is moved, but would then be dropped as stale")
    expect run_command("extract v1 SCEN/OBJT {all} -o object")
      == prints(["dropped SCEN/OBJT/UVMP (depends on MESH)"])
  })
}
