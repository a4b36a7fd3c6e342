import ./edits { Relation }
import ./outline
import ./samples { path }

fn move(from: Str, relation: Relation, target: Str) -> Edit {
  :move(path(from), Place { relation, target: path(target) })
}

fn insert(text: Str, relation: Relation, target: Str) -> Edit {
  :insert(outline.parse(text), Place { relation, target: path(target) })
}

// Returns each chunk's origin, and the changed tags.
fn after(requests: [Edit]) -> (Text, Text) {
  tree = outline.parse("SCEN:\n MESH = 01\n MESH = 02\n MESH = 02\nPACK:\n LITE =\nNOTE =")
  var bench = Workbench(tree)
  for request in requests { bench.make(request) }
  draft = bench.draft()
  origins = draft.origins.map(origin => origin.map(at => "{at}") else "new")
  (origins.join(" "), Set.of(draft.changed).map(tag => "{tag}").sorted().join(" "))
}

test "a path names a chunk of the original, wherever it has been put" {
  expect after([:remove(path("SCEN/MESH:1")), :remove(path("SCEN/MESH:2"))])
    == ("0 3 4 5 6", "MESH SCEN")
  expect after([move("PACK", :before, "SCEN/MESH:1"), insert("GLOW =", :after, "PACK/LITE")])
    == ("0 4 5 new 1 2 3 6", "GLOW LITE PACK SCEN")
}

test "a chunk that's gone can't be named" {
  first = each(Edit.remove(path("PACK")), Edit.replace(path("PACK"), outline.parse("PACK:")))
  second = each(Edit.remove(path("PACK")), move("NOTE", :after, "PACK/LITE"))
  expect after([first, second]) fails BadPath { mismatch: :gone, .. }
}

test "a group can't be moved into what it holds by then" {
  expect after([move("PACK", :into, "SCEN"), move("SCEN", :after, "PACK/LITE")]) fails BadPath {
    mismatch: :into_itself,
    ..,
  }

  expect after([move("PACK/LITE", :into, "/"), move("PACK", :after, "PACK/LITE")]).0
    == "0 1 2 3 6 5 4"
}

test "a move that's undone still counts, unless the whole file comes out the same" {
  (there, back) = (move("PACK/LITE", :into, "SCEN"), move("PACK/LITE", :into, "PACK"))
  expect after([there, back]).1 == ""
  expect after([there, back, :remove(path("NOTE"))]).1 == "LITE NOTE PACK SCEN"
}

test "a move past an identical chunk changes nothing, but the chunk is found where it was put" {
  expect after([move("SCEN/MESH:2", :after, "SCEN/MESH:3"), :remove(path("NOTE"))])
    == ("0 1 3 2 4 5", "NOTE")
}
