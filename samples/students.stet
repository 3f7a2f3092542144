// Makes up the searches of a class. A student picks a character, and searches again as she adds
// each of one to four of its pieces.

import hanparts { Piece, Position }
import random { Rng }
import ./made_up { Sample }

pub data Search { pieces: List<Piece>, limit: Size? }

pub type Students {
  rng: Rng,
  shapes: Map<Char, Str>,  // what follows each character on its line
  radicals: [Char],
  parts: [Char],
}

// A piece of a character, with the side that it's on in each direction that has been split.
type Sighting { character: Char, sides: List<Position> }

pub fn Students.new(sample: Sample) -> Students {
  var shapes = Map<Char, Str>()
  for line in sample.text.lines() {
    (name, shape) = line.cut(' ')
    shapes[name.char_list()[0]] = shape else panic("each line has a space")
  }

  Students { rng: random.new(3), shapes, radicals: sample.radicals, parts: sample.parts }
}

pub fn Students.searches(edit self, count: Size) -> List<Search> {
  var searches = List<Search>()
  while searches.size < count {
    pieces = @pieces_to_add()
    for size in 1..=pieces.size {
      limit: Size? = if @rng.chance(0.9) { 20 } else { none }
      var search = Search { pieces: copy pieces[..size], limit }
      if @rng.chance(0.1) {
        search.pieces[size - 1].character = made_up.favoring_first(edit @rng, @parts)
      }

      searches.push(search)
    }
  }

  searches.truncate(count)
  searches
}

// Picks a character, and returns some of its pieces. One may be inside another.
fn Students.pieces_to_add(edit self) -> List<Piece> {
  var seen = List<Sighting>()
  @look_inside(@shapes.key_at(@rng.below(@shapes.size)), [], edit seen)
  @rng.shuffle(edit seen)
  commonest =
    seen.find_min_by(each => @radicals.find(each.character) else @radicals.size) else return []
  if @rng.chance(0.75) { seen.swap(0, commonest) }

  var pieces = List<Piece>()
  for each in seen.first_items(1 + @rng.below(4)) {
    if pieces.last() is some(last) and @rng.chance(0.05) {
      pieces.push(Piece { character: last.character })
    } else {
      position = if @rng.below(3) == 0 { @position_among(each.sides) } else { Position.anywhere }
      pieces.push(Piece { character: each.character, position })
    }
  }

  pieces
}

fn Students.position_among(edit self, sides: [Position]) -> Position {
  fitting = Position.all.filter(position => {
    position.name.split('_').all(word => sides.any(side => side.name == word))
  })

  @rng.choice(fitting) else :anywhere
}

// allow(may-not-terminate): the table has no loop
fn Students.look_inside(self, character: Char, sides: [Position], edit seen: List<Sighting>) {
  var symbols = @shapes[character].char_list().reversed()
  if not symbols[0].is_digit() { @read_part(edit symbols, sides, edit seen) }
}

// allow(may-not-terminate): each call takes a symbol
fn Students.read_part(
  self,
  edit symbols: List<Char>,
  sides: [Position],
  edit seen: List<Sighting>,
) {
  symbol = symbols.pop() else panic("a split has all its parts")
  halves: [Position; 2] = match symbol {
    '⿰' => [:left, :right]
    '⿱' => [:top, :bottom]
    '⿻' => [:anywhere, :anywhere]
    '⿴'..='⿺' => [:outer, :inner]
    else => {
      seen.push(Sighting { character: symbol, sides: copy sides })
      return @look_inside(symbol, sides, edit seen)
    }
  }

  is_decided = halves.any(half => sides.has(half))
  for half in halves {
    @read_part(edit symbols, if is_decided { copy sides } else { sides + [half] }, edit seen)
  }
}
