// These tests run the real main on a simulated machine.
import server/scenarios {
  CommandResult, check_all_or_nothing, read_file, read_file_bytes, run_command, write_file,
}

fn tiny_file() -> List<u8> {
  concat([[0x89], "CHNK1\r\n", [0, 0, 0, 0, 0, 0, 0, 17], "HEAD", [1], [0; 12]])
}

const project = """
  HEAD required = "v1"
  SCEN required:
    MESH = "cube"
    MESH = "cone"
    LITE = 00ff
  THMB depends MESH = "picture"
  INDX depends THMB = "index"
  NOTE = "hello"

  """

fn with_tool(scene: fn()) {
  scenarios.run(main, autostart: false, files: [("text", "hello\n")], () => {
    write_file("tiny", tiny_file())
    expect run_command("build - -o project", input: project) == CommandResult {}
    scene()
  })
}

fn failure(exit_code: u8, message: Str) -> CommandResult {
  CommandResult { exit_code, stderr: "chunks: {message}\n" }
}

test "a file saved without edits is identical" with scenarios {
  with_tool(() => {
    expect run_command("save tiny -o new") == CommandResult {}
    expect read_file_bytes("new") == tiny_file()
  })
}

test "a missing or damaged file is reported, and nothing is written" with scenarios {
  with_tool(() => {
    expect run_command("save gone -o new") == failure(2, "gone: no such file or folder")
    expect run_command("save text -o new") == failure(2, "text: byte 0: this isn't a chunk file")
    expect read_file_bytes("new") is none
  })
}

test "a file that exists is never overwritten" with scenarios {
  with_tool(() => {
    expect run_command("save tiny -o text") == failure(3, "text: it already exists")
    expect read_file("text") == "hello\n"
  })
}

test "whatever fails, a saved file is whole or missing" with scenarios {
  with_tool(() => check_all_or_nothing("save tiny -o new"))
}

test "a file is built from an outline, and prints as that outline" with scenarios {
  with_tool(() => {
    write_file("tiny.txt", "HEAD required =")
    expect run_command("build tiny.txt -o new") == CommandResult {}
    expect read_file_bytes("new") == tiny_file()
    expect run_command("outline project") == CommandResult { stdout: project }
  })
}

test "a bad outline builds nothing" with scenarios {
  with_tool(() => {
    expect run_command("build text -o new")
      == failure(2, "text: line 1: expected a tag of four letters, digits or underscores")
    expect run_command("build tiny -o new") == failure(2, "tiny: the outline isn't UTF-8")
    expect read_file_bytes("new") is none
  })
}

test "the tree shows each chunk's name, length and declarations" with scenarios {
  expected = """
    HEAD (2 bytes, required, unfamiliar)
    SCEN (group, 61 bytes, required)
      MESH:1 (4 bytes)
      MESH:2 (4 bytes)
      LITE (2 bytes)
    THMB (7 bytes, unfamiliar, depends on MESH)
    INDX (5 bytes, unfamiliar, depends on THMB)
    NOTE (5 bytes, unfamiliar)

    """
  with_tool(() => {
    expect run_command("tree project -k SCEN,MESH --known LITE")
      == CommandResult { stdout: expected }
    expect run_command("tree project")
      == CommandResult { stdout: expected.replace(", unfamiliar", "") }
    expect run_command("tree project -k SCENE").exit_code == 2
  })
}
