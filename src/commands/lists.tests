// The list that a single edit prints.
import server/scenarios { run_command }
import /src/main { build, lines_through_normals, prints, run_edit, to_new, with_tool }

// SCEN holds unfamiliar chunks at two depths, which are lost if it's removed or replaced.
const unfamiliar_contents = """
  SCEN:
    LEFT:
      MESH = "cube"
    RITE:
    NOTE = "review"
    XTRA:
      BLOB = 00
  THMB depends MESH = "picture"
  NORM required depends MESH = "normals"
  INDX depends NORM = "index"

  """

// ## Chunks that are dropped as stale

test "a dropped chunk is listed by its path in the original file" with scenarios {
  with_tool(() => {
    build("two", "SCEN:\n MESH =\nSCEN:\n CACH depends MESH:\n  BLOB =")
    expect run_command("remove two SCEN:1 {to_new}").stdout
      == "dropped SCEN:2/CACH (depends on MESH)\ndropped SCEN:2/CACH/BLOB (in a stale group)\n"
  })
}

test "a dropped chunk's reason is a dependency that changed, and never just a cycle"
    with scenarios {
  with_tool(() => {
    text = "MESH =\nAAAA depends LITE,BBBB,MESH =\nBBBB depends BBBB,AAAA ="
    build("cycle", text)
    expect run_command("remove cycle MESH {to_new}").stdout
      == "dropped AAAA (depends on MESH)\ndropped BBBB (depends on AAAA)\n"
  })
}

test "a move's list is in the original file's order" with scenarios {
  text = "SCEN:\n MESH =\n UVMP depends MESH =\nTHMB depends MESH ="
  with_tool(() => {
    expect run_edit(text, "move old SCEN into /")
      == prints(["dropped SCEN/UVMP (depends on MESH)", "dropped THMB (depends on MESH)"])
  })
}

// ## A removed or replaced group's contents

test "a removed group's contents are listed, but not the group that was named" with scenarios {
  with_tool(() => {
    expect run_edit(unfamiliar_contents, "remove old SCEN/XTRA")
      == prints(["dropped SCEN/XTRA/BLOB (in a removed group)"])
  })
}

test "the unfamiliar chunks in a replaced group are listed, at any depth" with scenarios {
  with_tool(() => {
    expect run_edit(
      unfamiliar_contents,
      "replace old SCEN -",
      "SCEN:\n LEFT:\n  MESH = \"cube\"\n RITE:",
    )
      == prints([
        "dropped SCEN/NOTE (in a replaced group)",
        "dropped SCEN/XTRA (in a replaced group)",
        "dropped SCEN/XTRA/BLOB (in a replaced group)",
      ])
    expect run_command("outline new").stdout
      == unfamiliar_contents.replace("  NOTE = \"review\"\n  XTRA:\n    BLOB = 00\n", "")
  })
}

test "a removed group's contents are listed where it stood, whatever they depend on"
    with scenarios {
  text = "THMB depends MESH =\nSCEN:\n MESH =\n LEFT:\n  CACH depends MESH =\nTHMB depends CACH ="
  with_tool(() => {
    expect run_edit(text, "remove old SCEN") == prints([
      "dropped THMB:1 (depends on MESH)",
      "dropped SCEN/LEFT/CACH (in a removed group)",
      "dropped THMB:2 (depends on CACH)",
    ])
  })
}

// ## Familiar chunks that are left stale

test "a stale familiar chunk stays, and is listed in order among the lost ones" with scenarios {
  (command, reason, scene) = each(
    ("remove old SCEN", "in a removed group", ""),
    ("replace old SCEN -", "in a replaced group", "SCEN:\n  LEFT:\n  RITE:\n    MESH = \"cube\"\n"),
  )
  contents = ["NOTE", "XTRA", "XTRA/BLOB"].map(path => "dropped SCEN/{path} ({reason})")
  with_tool(() => {
    expect run_edit(unfamiliar_contents, command, scene) == prints(contents + lines_through_normals)
    expect run_command("outline new").stdout == "{scene}NORM required depends MESH = \"normals\"\n"
  })
}

test "a chunk that the edit adds isn't listed as stale" with scenarios {
  command = each("replace old SCEN/LEFT/MESH -", "insert old - before NORM")
  with_tool(() => {
    expect run_edit(unfamiliar_contents, command, "MESH = \"cone\"\nNORM depends MESH = \"fresh\"")
      == prints(lines_through_normals)
  })
}

test "a familiar chunk may go stale by its own move, and is listed by its old path" with scenarios {
  with_tool(() => {
    expect run_edit("SCEN:\nNORM depends SCEN =", "move old NORM into SCEN")
      == prints(["stale NORM (depends on SCEN)"])
    expect run_command("outline new").stdout == "SCEN:\n  NORM depends SCEN = \"\"\n"
  })
}

test "a group is stale for its own dependencies, even if the change reaches its contents first"
    with scenarios {
  text = """
    MESH =
    SCEN:
      LEFT depends RITE,INDX:
        NORM depends NORM,MESH =
    THMB depends NORM =
    INDX depends THMB =
    """
  with_tool(() => {
    expect run_edit(text, "remove old MESH") == prints([
      "stale SCEN/LEFT (depends on INDX)",
      "stale SCEN/LEFT/NORM (depends on MESH)",
      "dropped THMB (depends on NORM)",
      "dropped INDX (depends on THMB)",
    ])
  })
}

test "a stale chunk's reason is the one that it would be dropped for" with scenarios {
  (dependencies, cause) = each(("SCEN,MESH", "SCEN"), ("MESH,SCEN", "MESH"), ("THMB,MESH", "MESH"))
  text = "SCEN:\n MESH =\nNORM depends {dependencies} =\nTHMB depends {dependencies} ="
  with_tool(() => {
    expect run_edit(text, "remove old SCEN/MESH")
      == prints(["stale NORM (depends on {cause})", "dropped THMB (depends on {cause})"])
  })
}
