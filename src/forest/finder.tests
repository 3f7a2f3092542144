// Compares version 2's answers with version 1's, on tables that are too large for
// tests/plain.tests.

import random { Rng }
import /samples/made_up
import /samples/students { Students }
import ../envelope
import ../source
import ../spots { Position }
import ../uplinks/sweep
import ../uplinks/uplinks { Uplinks }
import ./loader
import ./writer

type BothVersions { version_1: Uplinks, version_2: Forest }

fn BothVersions.new(text: Str) -> BothVersions {
  BothVersions {
    version_1: uplinks.load(uplinks.write(nodes.build(source.parse(text).entries))),
    version_2: loader.load(writer.pack(text) else panic("the table should fit version 2")),
  }
}

// Returns the number of matches.
fn BothVersions.compare(self, pieces: [Piece], limit: Size) -> ignorable Size {
  expected = sweep.find(@version_1, pieces, none)
  expect find(@version_2, pieces, none) == expected
  expect find(@version_2, pieces, limit) == expected.first_items(limit)
  expected.size
}

// Returns a different character for each number, in no order and from many planes.
fn scattered(n: Int) -> Char {
  Char.of(u32(0x2_0000 + n * 7919 % 900_001)) else panic("too large")
}

const marks = "⿰⿰⿰⿱⿱⿴⿸⿻".char_list()

// Returns a table, and for each character all the pieces in it. `split_radicals` is the chance that
// both halves of a split may be split too.
fn random_table(edit rng: Rng, size: Size, split_radicals: F64) -> (Text, List<List<Char>>) {
  whole_count = 1 + rng.below(12)
  part_count = whole_count + rng.below(size / 2)
  var text = "", inside = List<List<Char>>()
  for at in 0..size {
    name = scattered(at)
    if at >= whole_count {
      among = min(at, part_count)
      var a = if rng.chance(0.3) { among - 1 } else { rng.below(among) }
      var b = rng.below(if rng.chance(split_radicals) { among } else { whole_count })
      if rng.chance(0.5) { (a, b) = (b, a) }
      if inside[a].size + inside[b].size < 50 {
        var shape = "{marks[rng.below(marks.size)]}{scattered(a)}{scattered(b)}"
        if rng.chance(0.2) { shape = "⿱{shape}{scattered(0)}" }
        text.add("{name} {shape}\n")
        inside.push(inside[a] + inside[b] + [name])
        continue
      }
    }

    text.add("{name} {1 + rng.below(4)}\n")
    inside.push([name])
  }

  (text, inside)
}

test "generated tables give the same answers in both versions, for up to nine pieces" {
  set_time_limit(120s)
  split_radicals = each(0.0, 0.05, 1.0)
  var rng = random.new(1), answered = [0; 10]
  for _ in 0..20 {
    (text, inside) = random_table(edit rng, 20 + rng.below(1500), split_radicals)
    both = BothVersions(text)
    unsplit = inside.filter(pieces => pieces.size == 1).flatten()
    for _ in 0..60 {
      var from = copy inside[rng.below(inside.size)]
      if rng.chance(0.5) { from.retain(piece => unsplit.has(piece)) }  // These never overlap.
      rng.shuffle(edit from)
      placed = rng.float() / 2.0
      pieces = from.first_items(rng.below(10)).map(character => Piece {
        character,
        position: Position.all[if rng.chance(placed) { rng.below(Position.all.size) } else { 0 }],
      })

      answered[pieces.size] += Int(both.compare(pieces, rng.below(25)) > 0)
    }
  }

  expect answered.all(count => count > 0)
}

test "a class's searches of a full-size table give the same answers in both versions" {
  set_time_limit(120s)
  sample = made_up.sample()
  both = BothVersions(sample.text)
  var class = Students(sample)
  for each in class.searches(500) { both.compare(each.pieces, 20) }
}

const everyday: Str = embed "../../demo/characters.txt"

test "everyday characters give the same answers in both versions, for any two pieces" {
  set_time_limit(120s)
  both = BothVersions(source.without_forms(everyday))
  listed = find(both.version_2, [], none).map(each => Piece { character: each.character })
  for piece in listed {
    for position in Position.all { both.compare([Piece { ..piece, position }], 2) }
    for other in listed { both.compare([piece, other], 2) }
  }

  unknown = [listed[0], Piece { character: '龍' }, Piece { character: '龜' }]
  expect find(both.version_2, unknown, 0) fails UnknownPiece { character: '龍' }
}

const trees = "木 4\n林 ⿰木木\n森 ⿱木林\n𣡕 ⿱林⿻林木"

test "a file that's cut short or has a bit flipped is refused" {
  file = writer.pack(trees) else panic("it fits")
  start = envelope.magic.size
  for size in start..file.size { expect loader.load(file[..size]) fails :damaged }
  for bit in 8 * (start + 1)..8 * file.size {
    var changed = copy file
    changed[bit / 8] ^= u8(1) << (bit % 8)
    expect loader.load(changed) fails :damaged
  }
}

test "a forged file that's accepted can be searched" {
  set_time_limit(120s)
  var file = writer.pack(trees) else panic("it fits")
  file.truncate(file.size - 4)
  at = each(envelope.magic.size + 1..file.size)
  for byte in 0..256 {
    file[at] = u8(byte)
    graph = loader.load(envelope.seal(file)) catch _ { continue }
    listed = find(graph, [], none).map(each => Piece { character: each.character })
    expect Set.of(listed).size == listed.size
    for piece in listed {
      expect not find(graph, [piece], none).is_empty()
      _ = find(graph, [Piece { ..piece, position: :top_left }], 1)
      for other in listed { _ = find(graph, [piece, piece, other], none) }
    }
  }
}

test "a larger file with several bytes forged or swapped is refused, or can be searched" {
  set_time_limit(120s)
  var rng = random.new(2), accepted = 0
  for _ in 0..20 {
    good = writer.pack(random_table(edit rng, 100, 0.3).0) else panic("it fits")
    start = envelope.magic.size + 1
    for _ in 0..300 {
      var file = copy good[..good.size - 4]
      for _ in 0..=rng.below(3) {
        at = start + rng.below(file.size - start - 2)
        if rng.chance(0.5) { file.swap(at, at + 2) } else { file[at] ^= u8(1) << rng.below(8) }
      }

      graph = loader.load(envelope.seal(file)) catch _ { continue }
      accepted += 1
      all = find(graph, [], none)
      expect Set.of(all.map(each => each.character)).size == all.size
      listed = find(graph, [], 20)
      for count in [1, 2, 3, 7] {
        pieces = List.filled_by(count, _ => Piece {
          character: listed[rng.below(1 + rng.below(listed.size))].character,
          position: Position.all[rng.below(1 + rng.below(5))],
        })

        expect find(graph, pieces, 2) == find(graph, pieces, none).first_items(2)
      }
    }
  }

  expect accepted > 300
}
