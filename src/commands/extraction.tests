// The `extract` command.
import server/scenarios { check_all_or_nothing, read_file_bytes, run_command }
import /src/main { failure, files_on_disk, numbered_siblings, prints, run_edit, to_new, with_tool }

// It has groups and plain chunks at each depth, both familiar and unfamiliar.
const objects_to_extract = """
  HEAD required = "v1"
  SCEN required:
    OBJT:
      MESH = "cube"
    OBJT:
      MESH = "cone"
      NOTE = "review"
    NORM depends MESH = "normals"
  THMB depends MESH = "picture"
  GLOW = 00ff

  """

// ## The new file

test "an extracted chunk is the whole new file, and what's left behind isn't listed"
    with scenarios {
  scene = """
    SCEN required:
      OBJT:
        MESH = "cube"
      OBJT:
        MESH = "cone"
        NOTE = "review"
      NORM depends MESH = "normals"

    """
  (path, expected) = each(
    ("SCEN/OBJT:2", "OBJT:\n  MESH = \"cone\"\n  NOTE = \"review\"\n"),
    ("SCEN", scene),
    ("GLOW", "GLOW = 00ff\n"),
    ("SCEN/OBJT:2/NOTE", "NOTE = \"review\"\n"),
  )
  with_tool(() => {
    expect run_edit(objects_to_extract, "extract old {path}") == prints([])
    expect run_command("outline new").stdout == expected
  })
}

test "extracting the only top-level chunk gives the same file" with scenarios {
  text = "PACK depends MESH,GONE:\n MESH = 01\n UVMP depends MESH,PACK =\n NORM depends UVMP ="
  with_tool(() => {
    expect run_edit(text, "extract old PACK") == prints([])
    expect read_file_bytes("new") == read_file_bytes("old")
  })
}

test "an extraction never overwrites a file" with scenarios {
  with_tool(() => {
    expect run_edit(objects_to_extract, "extract old SCEN") == prints([])
    before = files_on_disk()
    expect run_command("extract old GLOW {to_new}") == failure(3, "new: it already exists")
    expect files_on_disk() == before
  })
}

test "whatever fails, an extracted file is whole or missing" with scenarios {
  with_tool(() => check_all_or_nothing("extract chain SCEN {to_new}"))
}

// ## What goes stale

test "an extraction drops and lists what depends on a chunk that's left behind" with scenarios {
  text = """
    SCEN:
      MESH =
    SCEN:
      MESH = 01
      OBJT = 02
      CACH depends MESH:
        BLOB =
      NORM depends GLOW =
      INDX depends NORM =
      UVMP depends OBJT,GONE = 03
    GLOW =
    THMB depends MESH =
    """
  with_tool(() => {
    expect run_edit(text, "extract old SCEN:2") == prints([
      "dropped SCEN:2/CACH (depends on MESH)",
      "dropped SCEN:2/CACH/BLOB (in a stale group)",
      "stale SCEN:2/NORM (depends on GLOW)",
      "dropped SCEN:2/INDX (depends on NORM)",
    ])
    expect run_command("outline new").stdout
      == "SCEN:\n  MESH = 01\n  OBJT = 02\n  NORM depends GLOW = \"\"\n  UVMP depends OBJT,GONE = 03\n"
  })
}

test "a chunk that's extracted from its groups has changed, and so has what's in it"
    with scenarios {
  text = "SCEN:\n OBJT:\n  MESH = 01\n  UVMP depends MESH = 02\n  NOTE depends GONE = 03"
  (option, verdict, kept) =
    each(("", "dropped", ""), (" -k UVMP", "stale", "  UVMP depends MESH = 02\n"))
  with_tool(() => {
    expect run_edit(text, "extract old SCEN/OBJT{option}")
      == prints(["{verdict} SCEN/OBJT/UVMP (depends on MESH)"])
    expect run_command("outline new").stdout
      == "OBJT:\n  MESH = 01\n{kept}  NOTE depends GONE = 03\n"
  })
}

test "a familiar chunk is extracted even if that makes it stale" with scenarios {
  with_tool(() => {
    expect run_edit(objects_to_extract, "extract old SCEN/NORM")
      == prints(["stale SCEN/NORM (depends on MESH)"])
    expect run_command("outline new").stdout == "NORM depends MESH = \"normals\"\n"
  })
}

// ## Refusals and bad input

test "an extraction that would drop its own chunk, or a familiar one, is refused" with scenarios {
  text = "MESH =\nTHMB depends GONE,MESH =\nSCEN:\n PACK depends MESH:\n  NORM ="
  loss = "SCEN/PACK/NORM would be lost with SCEN/PACK, which is unfamiliar and depends on MESH"
  (path, message) = each(
    ("THMB", "THMB is unfamiliar and depends on MESH, so it would be stale in a file of its own"),
    ("SCEN", loss),
    ("SCEN/PACK", loss),
  )
  with_tool(() => {
    expect run_edit(text, "extract old {path}") == failure(1, message)
  })
}

test "an extraction's path has the same errors as a removal's" with scenarios {
  (path, message) = each(
    ("SCEN/OBJT", "SCEN/OBJT: several chunks have this path, so add a number such as :1"),
    ("/", "/: this is the whole file, and not a chunk"),
    ("GONE/MESH", "GONE: there's no such chunk"),
  )
  with_tool(() => {
    expect run_edit(objects_to_extract, "extract old {path}") == failure(2, message)
    expect run_command("remove old {path} {to_new}") == failure(2, message)
  })
}

test "extract isn't a step in a script" with scenarios {
  steps = "remove PATH, move PATH PLACE TARGET, insert PLACE TARGET or replace PATH"
  with_tool(() => {
    expect run_edit(numbered_siblings, "apply old -", "extract SCEN")
      == failure(2, "-: line 1: expected {steps}")
  })
}
