import crc
import ../envelope { magic }
import ../search { Piece }
import ../source
import ./sweep

const trees = "木 4\n林 ⿰木木\n森 ⿱木林\n𣡕 ⿱林⿻林木"

fn file_of(text: Str) -> List<u8> { write(nodes.build(source.parse(text).entries)) }

// Makes a file with a good checksum around any contents.
fn sealed(body: [u8]) -> List<u8> {
  var file = concat(["hanparts\u{1}", body])
  file.put_le32(crc.crc32(0, file))
  file
}

fn with_rank(rank: Rank) -> Char { nodes.character_at(rank) else panic("not a character") }

fn Uplinks.parent_list(self, node: Size) -> List<(Int, Side)> {
  var found = List<(Int, Side)>(), parents = @parents(node)
  while parents.next(proof_only([])) is some((parent, side)) { found.push((parent, side)) }
  found
}

test "the format, worked by hand" {
  // 一 has rank 0, and is the top and the bottom of the next node. 二 has rank 140.
  expect file_of("一 1\n二 ⿱一一") == sealed([2, 1, 0, 1, 1, 2, 8 + 2, 3, 2, 0, 1, 0x98, 2])
  expect file_of("") == sealed([0])
}

test "names, strokes and links are read back" {
  graph = load(file_of(trees))
  expect graph.node_count() == 5
  expect graph.find('林') == (1, 8) and graph.find('𣡕') == (4, 20) and graph.find('口') is none
  expect graph.describe(2) == ('森', 12) and graph.describe(3) is none
  expect graph.parent_list(0) == [(1, :left), (1, :right), (2, :top), (3, :overlaid)]
  expect graph.parent_list(1) == [(2, :bottom), (3, :overlaid), (4, :top)]
  expect graph.parent_list(2).is_empty()
}

test "links are read back across many blocks" {
  // Every third one of 300 whole pieces is both parts of a character.
  var text = ""
  for at in 0..300 {
    text.add("{with_rank(at)} 1\n")
    if at % 3 == 0 {
      text.add("{with_rank(300 + at)} ⿴{with_rank(at)}{with_rank(at)}\n")
    }
  }

  graph = load(file_of(text))
  for at in 0..400 {
    parent = 300 + at / 3
    is_part = at < 300 and at % 3 == 0
    expect graph.parent_list(at) == if is_part { [(parent, :outer), (parent, :inner)] } else { [] }
  }
}

test "any character can be a name" (names: Set<Char>) {
  ranked = names.keys().sorted_by(name => nodes.rank_of(name))
  graph = load(write(ranked.map(name => Node { name, strokes: 1, split: none })))
  for node, name in ranked {
    expect graph.find(name) == (node, 1) and graph.describe(node) == (name, 1)
  }
}

test "other files and other versions are told apart from damage" {
  expect load(trees) fails :not_an_index
  expect load("hanparts\u{2}") fails :other_version(2)
}

test "a file that's cut short or has a bit flipped is refused" {
  file = file_of(trees)
  for size in magic.size..file.size { expect load(file[..size]) fails :damaged }
  for bit in 8 * (magic.size + 1)..8 * file.size {
    var changed = copy file
    changed[bit / 8] ^= u8(1) << (bit % 8)
    expect load(changed) fails :damaged
  }
}

test "a forged file is refused, although its checksum is right" {
  bodies: List<List<u8>> = [
    [0xff, 0xff, 0xff, 0xff, 0x7f],            // more nodes than bytes
    [0, 0],                                    // a byte after the end
    [1, 0, 0, 1, 0],                           // no strokes
    [1, 1, 18, 1, 0],                          // no such page
    [1, 1, 0, 2, 0, 2],                        // a run that's too long
    [1, 1, 0, 0, 1, 1, 1, 0],                  // an empty run
    [2, 2, 0, 1, 0, 1, 0, 1, 2],               // runs out of order
    [1, 1, 0, 1, 0x80, 0x80, 8],               // a rank beyond its page
    [1, 1, 0, 1, 0x80, 0xa8, 4],               // U+D800, which isn't a character
    [1, 1, 0, 1, 1, 1, 0],                     // a node that's its own part
    [1, 1, 0, 1, 1, 1, 8],                     // a parent beyond the last node
    [2, 1, 0, 1, 1, 2, 15, 3, 2, 0, 1, 2],     // no such side
    [2, 1, 0, 1, 1, 2, 10, 0x83, 2, 0, 1, 2],  // a link that's cut short
    [2, 1, 0, 1, 1, 2, 10, 3, 3, 0, 1, 2],     // strokes that aren't the sum of the parts'
    [2, 1, 0, 2, 0, 0],                        // one character twice in a run
    [2, 1, 0, 1, 0, 2, 0, 1, 0],               // one character in two runs
  ]

  for body in bodies { expect load(sealed(body)) fails :damaged }
}

test "a forged file that's accepted can be searched" {
  file = file_of(trees)
  var body = copy file[magic.size + 1..file.size - 4]
  at = each(0..body.size)
  for byte in 0..256 {
    body[at] = u8(byte)
    graph = load(sealed(body)) catch _ { continue }
    listed = sweep.find(graph, [], none).map(each => Piece { character: each.character })
    expect Set.of(listed).size == listed.size
    for piece in listed {
      expect not sweep.find(graph, [piece], none).is_empty()
      for other in listed { _ = sweep.find(graph, [piece, piece, other], none) }
    }
  }
}
