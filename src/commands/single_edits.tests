// What `remove`, `insert`, `replace` and `move` do to a file, and when they refuse.
import server/scenarios { CommandResult, read_file_bytes, run_command }
import /src/main { build, dependency_chain, failure, prints, run_edit, to_new, with_tool }

// What a change to MESH prints for `dependency_chain`.
const chain_drops = "dropped THMB (depends on MESH)\ndropped INDX (depends on THMB)\n"

// Returns the outline of `dependency_chain` with these lines in SCEN, and without what depends on
// MESH.
fn after_mesh_edit(scene: [Str]) -> Text {
  "HEAD required = \"v1\"\nSCEN required:\n  {scene.join("\n  ")}\nNOTE = \"hello\"\n"
}

// ## Any edit

test "a path that doesn't name one chunk edits nothing" with scenarios {
  with_tool(() => {
    expect run_command("remove chain GONE/MESH {to_new}")
      == failure(2, "GONE: there's no such chunk")
    expect run_command("remove chain / {to_new}")
      == failure(2, "/: this is the whole file, and not a chunk")
    expect run_command("remove chain SCEN/MESH {to_new}")
      == failure(2, "SCEN/MESH: several chunks have this path, so add a number such as :1")
    expect read_file_bytes("new") is none
  })
}

test "a file with an unfamiliar required chunk is inspected, but not edited" with scenarios {
  command = each(
    "remove locked MESH",
    "remove locked PACK/RIGS",
    "remove locked PACK",
    "insert locked - into /",
    "replace locked MESH -",
    "move locked MESH after PACK",
    "extract locked MESH",
    "extract locked PACK",
  )
  with_tool(() => {
    text = "MESH = 00\nPACK:\n  RIGS required = 01\n"
    build("locked", text)
    expect run_command("{command} {to_new}", input: "MESH = 02")
      == failure(1, "PACK/RIGS is required and unfamiliar, so this file can't be edited")
    expect read_file_bytes("new") is none
    expect run_command("outline locked") == CommandResult { stdout: text }
    expect run_command("tree locked -k MESH").stdout.contains("RIGS (1 byte, required, unfamiliar)")
  })
}

test "an edit that changes nothing drops nothing" with scenarios {
  command =
    each("move chain SCEN after HEAD", "move chain SCEN before SCEN", "replace chain SCEN/MESH:1 -")
  with_tool(() => {
    expect run_command("{command} {to_new}", input: `MESH = "cube"`) == CommandResult {}
    expect read_file_bytes("new") == read_file_bytes("chain")
  })
}

// ## Removing

test "removing a chunk drops and lists what went stale, and leaves the original" with scenarios {
  with_tool(() => {
    expect run_command("remove chain SCEN/MESH:1 {to_new}") == CommandResult { stdout: chain_drops }
    expect run_command("outline new").stdout == after_mesh_edit([`MESH = "cone"`, "LITE = 00ff"])
    expect run_command("outline chain").stdout == dependency_chain
  })
}

test "unfamiliar chunks are carried through an edit that they don't depend on" with scenarios {
  with_tool(() => {
    expect run_command("remove chain SCEN/LITE {to_new}") == CommandResult {}
    expect run_command("outline new").stdout == dependency_chain.replace("  LITE = 00ff\n", "")
  })
}

// ## Inserting

test "chunks are inserted before, after or into another" with scenarios {
  (cube, cone, ball, lite) = (`MESH = "cube"`, `MESH = "cone"`, `MESH = "ball"`, "LITE = 00ff")
  (place, scene) = each(
    ("before SCEN/MESH:1", [ball, cube, cone, lite]),
    ("after SCEN/MESH:1", [cube, ball, cone, lite]),
    ("into SCEN", [cube, cone, lite, ball]),
  )
  with_tool(() => {
    expect run_command("insert chain - {place} {to_new}", input: ball)
      == CommandResult { stdout: chain_drops }
    expect run_command("outline new").stdout == after_mesh_edit(scene)
  })
}

test "an insertion needs some chunks, all familiar, and a place that can hold them" with scenarios {
  with_tool(() => {
    expect run_command("insert chain - into / {to_new}")
      == failure(2, "-: the outline has no chunks")
    expect run_command("insert chain - into / {to_new}", input: "SCEN:\n RIGS =")
      == failure(1, "an edit only adds familiar chunks, and --known doesn't list RIGS")
    expect run_command("insert chain - into HEAD {to_new}", input: "MESH =")
      == failure(2, "HEAD: this chunk holds bytes, so no chunk can go into it")
    expect read_file_bytes("new") is none
  })
}

// ## Replacing

test "a replacement changes only what's different in it" with scenarios {
  scene = "SCEN required:\n MESH = \"cube\"\n MESH = \"cone\"\n LITE = 01"
  with_tool(() => {
    expect run_command("replace chain SCEN - {to_new}", input: scene) == CommandResult {}
    expect run_command("outline new").stdout == dependency_chain.replace("00ff", "01")
  })
}

test "replacing a chunk's bytes or its declarations changes it" with scenarios {
  mesh = each(`MESH = "ball"`, `MESH required = "cone"`, `MESH depends LITE = "cone"`)
  with_tool(() => {
    expect run_command("replace chain SCEN/MESH:2 - {to_new}", input: mesh)
      == CommandResult { stdout: chain_drops }
    expect run_command("outline new").stdout
      == after_mesh_edit([`MESH = "cube"`, mesh, "LITE = 00ff"])
  })
}

test "a replacement changes a chunk that it puts inside groups with other tags" with scenarios {
  regrouped = each(
    "SCEN:\n RITE:\n  LEFT:\n   MESH =",
    "SCEN:\n RITE:\n  RITE:\n   MESH =",
    "SCEN:\n LEFT:\n  LEFT:\n   MESH =\n  RITE:",
    "NORM:\n LEFT:\n  RITE:\n   MESH =",
  )
  text = "SCEN:\n LEFT:\n  RITE:\n   MESH =\nTHMB depends MESH ="
  with_tool(() => {
    expect run_edit(text, "replace old SCEN -", regrouped)
      == prints(["dropped THMB (depends on MESH)"])
  })
}

test "a chunk that passes its siblings, or lands in groups with the same tags, hasn't changed"
    with scenarios {
  rearranged = each(
    "SCEN:\n LEFT:\n  NORM =\n  MESH =\n LEFT:",
    "SCEN:\n LEFT:\n  NORM =\n LEFT:\n  MESH =",
    "SCEN:\nSCEN required:\n LEFT:\n  MESH =",
  )
  text = "SCEN:\n LEFT:\n  MESH =\n  NORM =\n LEFT:\nTHMB depends MESH ="
  with_tool(() => {
    expect run_edit(text, "replace old SCEN -", rearranged) == prints([])
    expect run_command("outline new").stdout.ends_with("THMB depends MESH = \"\"\n")
  })
}

// ## Moving

test "a moved chunk has changed" with scenarios {
  with_tool(() => {
    expect run_command("move chain SCEN/MESH:2 after SCEN/LITE {to_new}")
      == CommandResult { stdout: chain_drops }
    expect run_command("outline new").stdout
      == after_mesh_edit([`MESH = "cube"`, "LITE = 00ff", `MESH = "cone"`])
  })
}

test "an unfamiliar chunk is moved if it stays fresh, and what depends on it is dropped"
    with scenarios {
  with_tool(() => {
    expect run_command("move chain THMB into SCEN {to_new}")
      == CommandResult { stdout: "dropped INDX (depends on THMB)\n" }
    expect run_command("outline new").stdout
      == dependency_chain
        .replace("THMB depends", "  THMB depends")
        .replace("INDX depends THMB = \"index\"\n", "")
  })
}

test "a move that would drop the chunk that it moves is refused" with scenarios {
  (text, path, place) = each(
    // SCEN would come out the same, and yet HASH would be dropped for it.
    ("SCEN:\n MESH =\nTHMB depends SCEN =\nHASH depends SCEN =", "THMB", "into SCEN"),
    ("SCEN:\n THMB depends SCEN =\nPACK:\nHASH depends PACK =", "SCEN/THMB", "into PACK"),
    // NOTE depends on nothing.
    ("PACK depends NOTE:\nNOTE =", "NOTE", "into PACK"),
  )
  with_tool(() => {
    build("old", text)
    expect run_command("move old {path} {place} {to_new}")
      == failure(1, "{path} would be dropped as stale by this move, so it can't be moved there")
    expect read_file_bytes("new") is none
  })
}

test "a group can't be moved into itself" with scenarios {
  place = each("into SCEN", "before SCEN/MESH:1", "after SCEN/LITE")
  with_tool(() => {
    expect run_command("move chain SCEN {place} {to_new}")
      == failure(2, "SCEN: a group can't be moved into itself")
  })
}

// ## Refusing to lose a familiar chunk

test "an edit that would lose a familiar chunk is refused" with scenarios {
  with_tool(() => {
    build("packed", "MESH =\nPACK depends MESH:\n LITE =")
    expect run_command("remove packed MESH {to_new}")
      == failure(1, "PACK/LITE would be lost with PACK, which is unfamiliar and depends on MESH")
    expect read_file_bytes("new") is none
  })
}

test "a chunk that would be lost is named by its path in the original file" with scenarios {
  with_tool(() => {
    text = "PACK:\n MESH =\nPACK depends MESH:\n LITE = 01\nPACK:\n LITE = 02"
    build("packed", text)

    // After the edit it would be PACK:1/LITE, and the other one would be PACK:2/LITE.
    expect run_command("remove packed PACK:1 {to_new}").stderr.starts_with("chunks: PACK:2/LITE ")
  })
}

test "a new chunk that would be lost is named by the path that it would have" with scenarios {
  with_tool(() => {
    build("packed", "PACK depends MESH:")
    expect run_command("insert packed - into PACK {to_new}", input: "MESH =").stderr
      .starts_with("chunks: PACK/MESH would be lost")
  })
}

test "a refusal names the group that would be dropped, and why" with scenarios {
  (removed, other) = each((1, 2), (2, 1))
  text = "PACK depends MESH:\n MESH = \"a\"\n MESH = \"b\""
  with_tool(() => {
    expect run_edit(text, "remove old PACK/MESH:{removed}") == failure(
      1,
      "PACK/MESH:{other} would be lost with PACK, which is unfamiliar and depends on MESH",
    )
    expect read_file_bytes("new") is none
  })
}

test "a refusal names the outermost dropped group, by its path in the original file"
    with scenarios {
  text = """
    XTRA:
      PACK:
        MESH =
      PACK depends LEFT,PACK,THMB:
        CACH depends MESH:
          NORM =
    THMB depends MESH =
    """
  group = "XTRA/PACK:2"
  with_tool(() => {
    expect run_edit(text, "remove old XTRA/PACK:1") == failure(
      1,
      "{group}/CACH/NORM would be lost with {group}, which is unfamiliar and depends on PACK",
    )
  })
}
