import ./samples { Seed, grow, tag }

fn sample_tree() -> List<Chunk> {
  [
    Chunk { tag: tag("SCEN"), depth: 0, is_required: true, depends_on: [], body: :group },
    Chunk { tag: tag("MESH"), depth: 1, is_required: true, depends_on: [], body: :bytes([7, 8]) },
    Chunk {
      tag: tag("THMB"),
      depth: 0,
      is_required: false,
      depends_on: [tag("MESH")],
      body: :bytes([]),
    },
  ]
}

fn sample_file() -> List<u8> {
  header = concat([[0x89], "CHNK1\r\n", [0, 0, 0, 0, 0, 0, 0, 57]])
  scene = concat(["SCEN", [3], [0, 0, 0, 0], [0, 0, 0, 0, 0, 0, 0, 19]])
  mesh = concat(["MESH", [1], [0, 0, 0, 0], [0, 0, 0, 0, 0, 0, 0, 2], [7, 8]])
  thumbnail = concat(["THMB", [0], [0, 0, 0, 1], "MESH", [0, 0, 0, 0, 0, 0, 0, 0]])
  header + scene + mesh + thumbnail
}

fn with_byte(at: Int, byte: u8) -> List<u8> {
  var file = sample_file()
  file[at] = byte
  file
}

test "the format, worked by hand" {
  expect encode(sample_tree()) == sample_file()
  expect decode(sample_file()) == sample_tree()
}

test "a tree reads back" (seeds: List<Seed>) { expect decode(encode(grow(seeds))) == grow(seeds) }

test "each kind of damage is reported, with its place" {
  expect decode("") fails Damaged { offset: 0, damage: :no_signature }
  expect decode(sample_file() + [0]) fails Damaged { offset: 73, damage: :extra_bytes }
  expect decode(with_byte(34, '/')) fails Damaged { offset: 33, damage: :bad_tag }
  expect decode(with_byte(37, 4)) fails Damaged { offset: 33, damage: :unknown_flags }
  expect decode(with_byte(49, 3)) fails Damaged { offset: 33, damage: :overrun }
  expect decode(with_byte(32, 5)) fails Damaged { offset: 33, damage: :overrun }
  expect decode(with_byte(25, 0xff)) fails Damaged { offset: 16, damage: :overrun }
}

test "a file that's cut anywhere is refused, even between two chunks" {
  expect decode(sample_file()[..each(8..73)]) fails Damaged { damage: :cut_short, .. }
}

test "with any byte changed, a file is refused or saved as it is" {
  for at in 0..sample_file().size {
    for byte in 0..=255 {
      file = with_byte(at, u8(byte))
      tree = decode(file) catch _ { continue }
      expect encode(tree) == file
    }
  }
}
