// The `apply` command.
import server/scenarios { check_all_or_nothing, read_file_bytes, run_command, write_file }
import /src/main {
  build, failure, known, lines_through_normals, numbered_siblings, prints, run_edit, to_new,
  with_tool,
}

// A script for `numbered_siblings`.
const every_kind_of_step = """
  # Keep the ball and the lamp.
  remove SCEN/MESH:1
  remove SCEN/MESH:2

  remove PACK/LITE:1
  move PACK/LITE:2 into SCEN
  insert after SCEN/MESH:3
    MESH = "ring"
  replace NORM
    NORM depends MESH = "fresh"

  """

// A step can add to OBJT, and a later one can take it away with SCEN.
const group_in_a_group = """
  SCEN:
    OBJT:
      MESH = "cube"
  LITE = "sun"
  THMB depends MESH = "picture"

  """

// ## Several steps make one edit

test "a script's steps name the original's chunks, and it has one list" with scenarios {
  expected = """
    SCEN:
      MESH = "ball"
      MESH = "ring"
      NOTE = "review"
      LITE = "lamp"
    NORM depends MESH = "fresh"

    """
  with_tool(() => {
    expect run_edit(numbered_siblings, "apply old -", every_kind_of_step) == prints([
      "dropped SCEN/UVMP (depends on MESH)",
      "dropped PACK (depends on LITE)",
      "dropped THMB (depends on MESH)",
      "dropped INDX (depends on NORM)",
    ])
    expect run_command("outline new").stdout == expected
  })
}

test "a script's list is in the original order, without the chunks that it names" with scenarios {
  script = "move NORM before SCEN\nmove SCEN/MESH:3 into /\nremove SCEN/UVMP\nremove SCEN\n"
  with_tool(() => {
    expect run_edit(numbered_siblings, "apply old -", script)
      == prints(["dropped SCEN/NOTE (in a removed group)"] + lines_through_normals)
  })
}

test "a chunk that goes with its group is listed by the step that took it" with scenarios {
  with_tool(() => {
    build("old", "SCEN:\n PACK:\n  BLOB =\n NOTE =")
    script = "remove SCEN/PACK\nreplace SCEN\n MESH ="
    expect run_command("apply old - {to_new}", input: script) == prints([
      "dropped SCEN/PACK/BLOB (in a removed group)",
      "dropped SCEN/NOTE (in a replaced group)",
    ])
  })
}

test "a chunk that's removed and put back hasn't changed" with scenarios {
  script = "remove SCEN/MESH:1\nremove SCEN/NOTE\ninsert before SCEN/MESH:2\n  MESH = \"cube\"\n"
  with_tool(() => {
    expect run_edit(numbered_siblings, "apply old -", script) == prints([])
    expect run_command("outline new").stdout
      == numbered_siblings.replace("  NOTE = \"review\"\n", "")
  })
}

test "whatever fails, a script's file is whole or missing" with scenarios {
  with_tool(() => {
    build("old", numbered_siblings)
    write_file("steps", every_kind_of_step)
    check_all_or_nothing("apply old steps {to_new}")
  })
}

// ## A script of one step

test "a script of one step does what that step's command does" with scenarios {
  (command, step, added) = each(
    ("remove old SCEN", "remove SCEN", ""),
    ("remove old PACK/LITE:1", "remove PACK/LITE:1", ""),
    ("move old SCEN into /", "move SCEN into /", ""),
    ("move old SCEN into SCEN", "move SCEN into SCEN", ""),
    ("move old THMB into PACK", "move THMB into PACK", ""),
    ("insert old - into SCEN", "insert into SCEN", " MESH ="),
    ("insert old - into SCEN", "insert into SCEN", " RIGS ="),
    ("replace old SCEN -", "replace SCEN", " SCEN:\n  MESH ="),
    ("replace old SCEN -", "replace SCEN", ""),
  )
  with_tool(() => {
    scripted = run_edit(numbered_siblings, "apply old -", "{step}\n{added}")
    direct = run_command("{command} {known} -o direct", input: added)
    expect (scripted.exit_code, scripted.stdout) == (direct.exit_code, direct.stdout)
    expect read_file_bytes("new") == read_file_bytes("direct")
  })
}

test "a script of one step gives its line just if that step is to blame" with scenarios {
  (step, exit_code, message) = each(
    ("remove LITE", 2, "line 2: LITE: there's no such chunk"),
    (
      "insert into /\n RIGS =",
      1,
      "line 2: an edit only adds familiar chunks, and --known doesn't list RIGS",
    ),
    (
      "move THMB into SCEN",
      1,
      "line 2: THMB would be dropped as stale by this move, so it can't be moved there",
    ),
    (
      "remove MESH",
      1,
      "PACK/LITE would be lost with PACK, which is unfamiliar and depends on MESH",
    ),
  )
  text = "SCEN:\nTHMB depends SCEN =\nMESH =\nPACK depends MESH:\n LITE ="
  with_tool(() => {
    expect run_edit(text, "apply old -", "# One step.\n{step}") == failure(u8(exit_code), message)
  })
}

// ## Comments and bad input

test "a step may be commented out with its outline, and other comments are skipped" with scenarios {
  script = """
    # replace the sun
    replace LITE
      LITE = "lamp"
    # replaces the old fire
      # insert more here later
      LITE = "fire"
    # replace SCEN/OBJT/MESH
    #   MESH = "cone"

    """
  with_tool(() => {
    expect run_edit(group_in_a_group, "apply old -", script) == prints([])
    expect run_command("outline new").stdout
      == group_in_a_group.replace("\"sun\"", "\"lamp\"\nLITE = \"fire\"")
  })
}

test "a chunk's line below a commented-out step is bad input" with scenarios {
  (script, line) = each(
    ("replace LITE\n  LITE = \"lamp\"\n#replace SCEN/OBJT/MESH\n  MESH = \"cone\"\n", 4),
    (
      "insert after LITE\r\n  LITE = \"lamp\"\r\n## insert into SCEN\r\n#   MESH = \"cone\"\r\n\r\n  MESH = \"ring\"\r\n  MESH = \"ball\"\r\n",
      6,
    ),
  )
  message = "this chunk is below a commented-out step, so comment it out too, or restore the step"
  with_tool(() => {
    expect run_edit(group_in_a_group, "apply old -", script)
      == failure(2, "-: line {line}: {message}")
  })
}

test "a script that's bad input says where, and does nothing" with scenarios {
  (script, message) = each(
    ("# Nothing yet.\n\n", "-: the script has no steps"),
    (
      "remove SCEN\n# That took the meshes too.\nremove SCEN/MESH:1\n",
      "line 3: SCEN/MESH:1: an earlier step has removed or replaced this chunk",
    ),
    ("insert into /\n LITE =\nremove LITE", "line 3: LITE: there's no such chunk"),
    ("\nremove LITE", "line 2: LITE: there's no such chunk"),
    ("remove THMB\nmove NORM onto SCEN", "-: line 2: expected before, after or into"),
    ("remove THMB\nreplace NORM\n NORM = \"a", "-: line 3: the closing quote is missing"),
  )
  with_tool(() => {
    expect run_edit(numbered_siblings, "apply old -", script) == failure(2, message)
  })
}

// ## Refusals

test "a script can't edit a locked file, even to unlock it" with scenarios {
  with_tool(() => {
    expect run_command("apply chain - -k SCEN -o new", input: "remove HEAD\nremove NOTE")
      == failure(1, "HEAD is required and unfamiliar, so this file can't be edited")
  })
}

test "a script that's refused says why, and does nothing" with scenarios {
  (script, message) = each(
    (
      "move NORM into SCEN\nremove SCEN\n",
      "line 1: NORM is moved, but a later step would take it away",
    ),
    (
      "remove INDX\nmove NORM after NORM\nreplace NORM\n NORM =",
      "line 2: NORM is moved, but a later step would take it away",
    ),
    (
      "insert into SCEN\n MESH =\nmove NORM into SCEN\nremove SCEN",
      "line 3: NORM is moved, but a later step would take it away",
    ),
    (
      "move THMB into /\nremove PACK/LITE:1\nreplace SCEN/NOTE\n MESH =\nremove SCEN",
      "line 3: this step's new chunks are in a group that a later step would take away",
    ),
    (
      "remove INDX\ninsert into PACK\n MESH =\nremove PACK/LITE:1\nremove PACK/LITE:2",
      "PACK/MESH would be lost with PACK, which is unfamiliar and depends on LITE",
    ),
    (
      "move THMB into /\nremove SCEN/MESH:1",
      "line 1: THMB is moved, but would then be dropped as stale",
    ),
    (
      "remove INDX\ninsert into /\n RIGS =\nremove GONE",
      "line 2: an edit only adds familiar chunks, and --known doesn't list RIGS",
    ),
    (
      "remove INDX\nremove PACK/LITE:1",
      "PACK/LITE:2 would be lost with PACK, which is unfamiliar and depends on LITE",
    ),
  )
  with_tool(() => {
    expect run_edit(numbered_siblings, "apply old -", script) == failure(1, message)
  })
}

test "a script is refused if a later step would take away its new chunks" with scenarios {
  (script, line) = each(
    ("# Add a ring.\ninsert into SCEN/OBJT\n  MESH = \"ring\"\nremove SCEN\n", 2),
    (
      "insert after LITE\n  LITE = \"lamp\"\nreplace SCEN/OBJT/MESH\n  MESH = \"cone\"\ninsert into SCEN\n  MESH = \"ring\"\nreplace SCEN\n  SCEN:\n",
      3,
    ),
    ("insert into SCEN\n LITE =\ninsert into SCEN/OBJT\n MESH =\nremove SCEN/OBJT\nremove SCEN", 1),
  )
  message = "this step's new chunks are in a group that a later step would take away"
  with_tool(() => {
    expect run_edit(group_in_a_group, "apply old -", script) == failure(1, "line {line}: {message}")
  })
}

test "new chunks may be beside a removed group, or be moved out of it in time" with scenarios {
  script = """
    insert into SCEN/OBJT
      MESH = "ring"
    insert after SCEN
      LITE = "lamp"
    move SCEN/OBJT into /
    remove SCEN

    """
  expected = """
    LITE = "lamp"
    LITE = "sun"
    OBJT:
      MESH = "cube"
      MESH = "ring"

    """
  with_tool(() => {
    expect run_edit(group_in_a_group, "apply old -", script)
      == prints(["dropped THMB (depends on MESH)"])
    expect run_command("outline new").stdout == expected
  })
}
