import ./outline
import ./samples { Seed, grow }

fn find(text: Str) -> Size {
  tree = outline.parse("SCEN:\n MESH =\n MESH:\n  MESH =\nSCEN:\n MESH =\nNOTE =")
  path = ChunkPath.read(text) else panic("a test has an invalid path")
  found = path.find(tree) catch bad {
    expect PathIndex(tree).find(path) fails BadPath { path: bad.path, mismatch: bad.mismatch }
    fail bad
  }

  expect PathIndex(tree).find(path) == found
  found
}

test "a segment counts only the children of its own group" {
  expect find("SCEN:1/MESH:2/MESH") == 3
  expect find("/SCEN:2/MESH") == 5
  expect find(each("NOTE", "NOTE:1")) == 6
}

test "a path has to name exactly one chunk" {
  expect find(each("MESH", "SCEN:1/MESH:3", "NOTE/MESH")) fails BadPath { mismatch: :missing, .. }
  expect find("SCEN/MESH:2") fails BadPath { mismatch: :ambiguous, .. }
  expect find("/") fails BadPath { mismatch: :top_level, .. }
}

test "a malformed path isn't read" {
  expect ChunkPath.read(
    each("", "//", "SCEN/", "SCENE", "SCEN:0", "SCEN:-1", "SCEN:", "SCEN:99999999999999999999")
  ) is none
}

test "each chunk's printed path leads back to it" (seeds: List<Seed>) {
  tree = grow(seeds)
  (names, index) = (Names(tree), PathIndex(tree))
  for at in 0..tree.size {
    expect ChunkPath.read("{names.path(at)}") is some(path) and path.find(tree) == at
    expect index.find(names.path(at)) == at
  }
}
