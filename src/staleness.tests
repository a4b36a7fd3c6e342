import ./outline
import ./samples { tag }

// Lists the chunks that a change to MESH drops, each with its cause. MESH, NORM and SCEN are known.
fn drops(lines: [Str]) -> Text {
  tree = outline.parse(lines.join("\n"))
  effects = effects_of([tag("MESH")], tree, Set.of(["MESH", "NORM", "SCEN"].map(tag)))
  var found = List<Text>()
  for at, chunk in tree {
    if not effects.has(:dropped(at)) { continue }
    cause = cause_of_drop(effects, tree, at).map(name => "{name}") else "its group"
    found.push("{chunk.tag} for {cause}")
  }

  found.join(", ")
}

test "only what depends on the change is dropped" {
  expect drops(["THMB depends LITE,MESH =", "GLOW depends LITE =", "NOTE ="]) == "THMB for MESH"
}

test "staleness passes along a chain, whatever its order in the file" {
  expect drops(["LAST depends INDX =", "INDX depends THMB =", "THMB depends MESH ="])
    == "LAST for INDX, INDX for THMB, THMB for MESH"
}

test "a stale familiar chunk stays, and passes its staleness on" {
  expect drops(["NORM depends MESH =", "SHAD depends NORM ="]) == "SHAD for NORM"
}

test "a cycle is dropped only if the change reaches it" {
  expect drops(["AAAA depends BBBB =", "BBBB depends AAAA =", "SELF depends SELF ="]) == ""
  expect drops(["AAAA depends BBBB,MESH =", "BBBB depends AAAA ="])
    == "AAAA for MESH, BBBB for AAAA"
}

test "a drop changes the groups around it, which stay" {
  expect drops(["SCEN:", " PACK:", "  THMB depends MESH =", "HASH depends SCEN ="])
    == "THMB for MESH, HASH for SCEN"
}

test "a dropped group takes its contents, and what depends on them" {
  expect drops(["CACH depends MESH:", " PAGE:", "  BLOB =", "INDX depends BLOB =", "BLOB ="])
    == "CACH for MESH, PAGE for its group, BLOB for its group, INDX for BLOB"
}

test "chunks that share a tag are each judged by their own dependencies" {
  expect drops(["THMB depends MESH =", "THMB depends LITE ="]) == "THMB for MESH"
}
