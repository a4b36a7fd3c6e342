// Reading, printing and writing files.
import server/scenarios {
  CommandResult, check_all_or_nothing, check_concurrent, read_file, read_file_bytes, run_command,
  write_file,
}
import /src/main {
  build, dependency_chain, failure, files_on_disk, known, lines_through_normals, numbered_siblings,
  prints, tiny_file, to_new, with_tool,
}

// ## Building, saving and printing

test "a file is built from an outline, and prints as that outline" with scenarios {
  with_tool(() => {
    write_file("tiny.txt", "HEAD required =")
    expect run_command("build tiny.txt -o new") == CommandResult {}
    expect read_file_bytes("new") == tiny_file()
    expect run_command("outline chain") == CommandResult { stdout: dependency_chain }
  })
}

test "a bad outline builds nothing" with scenarios {
  with_tool(() => {
    expect run_command("build text -o new")
      == failure(2, "text: line 1: expected a tag of four letters, digits or underscores")
    expect run_command("build gone -o new") == failure(2, "gone: no such file or folder")
    expect run_command("build tiny -o new") == failure(2, "tiny: the outline isn't UTF-8")
    expect read_file_bytes("new") is none
  })
}

test "a file saved without edits is identical" with scenarios {
  with_tool(() => {
    expect run_command("save tiny -o new") == CommandResult {}
    expect read_file_bytes("new") == tiny_file()
  })
}

test "a missing or damaged file is reported, and nothing is written" with scenarios {
  with_tool(() => {
    expect run_command("save gone -o new") == failure(2, "gone: no such file or folder")
    expect run_command("save text -o new") == failure(2, "text: byte 0: this isn't a chunk file")
    expect read_file_bytes("new") is none
  })
}

test "the tree shows each chunk's name, length and declarations" with scenarios {
  expected = """
    HEAD (2 bytes, required, unfamiliar)
    SCEN (group, 61 bytes, required)
      MESH:1 (4 bytes)
      MESH:2 (4 bytes)
      LITE (2 bytes)
    THMB (7 bytes, unfamiliar, depends on MESH)
    INDX (5 bytes, unfamiliar, depends on THMB)
    NOTE (5 bytes, unfamiliar)

    """
  with_tool(() => {
    expect run_command("tree chain -k SCEN,MESH --known LITE") == CommandResult { stdout: expected }
    expect run_command("tree chain")
      == CommandResult { stdout: expected.replace(", unfamiliar", "") }
    expect run_command("tree chain -k SCENE").exit_code == 2
  })
}

// ## A new file is whole, and never replaces another

test "a file that exists is never overwritten" with scenarios {
  with_tool(() => {
    expect run_command("save tiny -o text") == failure(3, "text: it already exists")
    expect read_file("text") == "hello\n"
  })
}

test "whatever fails, a saved file is whole or missing" with scenarios {
  with_tool(() => check_all_or_nothing("save tiny -o new"))
}

test "whatever fails, an edited file is whole or missing" with scenarios {
  with_tool(() => check_all_or_nothing("remove chain SCEN/MESH:1 {to_new}"))
}

test "of two edits that write the same file at once, only one succeeds" with scenarios {
  with_tool(() => check_concurrent("remove chain NOTE {to_new}", "remove chain SCEN {to_new}"))
}

// ## Dry runs

test "a dry run prints what the real run would, and writes nothing" with scenarios {
  (command, exit_code) = each(
    ("remove chain SCEN/MESH:1", 0),
    ("insert chain - into SCEN", 0),
    ("replace chain SCEN -", 0),
    ("move chain SCEN into /", 0),
    ("move chain THMB into INDX", 2),
    ("remove gone SCEN", 2),
    ("move chain INDX into SCEN -k NOTE", 0),
    ("remove locked HEAD", 1),
  )
  with_tool(() => {
    build("locked", "HEAD =\nRIGS required =")
    before = files_on_disk()
    tried = run_command("{command} {known} --dry-run", input: "MESH =")
    expect files_on_disk() == before
    expect tried.exit_code == exit_code
    expect tried == run_command("{command} {to_new}", input: "MESH =")
  })
}

test "a move's dry run lists the moved group's contents where they were" with scenarios {
  with_tool(() => {
    build("old", numbered_siblings)
    expect run_command("move old SCEN into / {known} --dry-run")
      == prints(["dropped SCEN/UVMP (depends on MESH)"] + lines_through_normals)
  })
}

test "an edit needs either a new file or a dry run" with scenarios {
  options = each("", " -o new --dry-run")
  with_tool(() => {
    expect run_command("remove chain NOTE -k HEAD,SCEN{options}")
      == failure(2, "give either --out or --dry-run, and not both (see --help)")
    expect read_file_bytes("new") is none
  })
}
