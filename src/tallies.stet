// Keeps track of how much of a request one piece can supply.
//
// A tally counts the separate copies that were found of each wanted piece. One tally isn't enough
// to describe a node, since 林 can supply a 林 or two 木, but not all three. So a node has a
// supply, which is each tally that it can reach and that no other beats. A search meets the same
// few supplies over and over, so they're numbered, and each sum of two is worked out once.

type Tally = List<Size>

pub type Supply = u32

// The supply of a node that holds none of the wanted pieces.
pub const nothing: Supply = 0

pub type Supplies {
  wanted: Tally,
  known: Map<List<Tally>, Bool>,  // whether each is complete, at the position that's its number
  sums: Map<(Supply, Supply), Supply>,
}

// `wanted` has the number of copies that are asked for of each piece.
pub fn Supplies.new(take wanted: List<Size>) -> Supplies {
  zeros = List<Size>.filled(wanted.size, 0)
  var supplies = Supplies { wanted, known: Map(), sums: Map() }
  _ = supplies.number([zeros])
  supplies
}

// Whether a supply has everything that's wanted at once.
pub fn Supplies.is_complete(self, supply: Supply) -> Bool { @known.value_at(supply) }

// Returns what two pieces that don't overlap can supply together.
pub fn Supplies.sum(edit self, a: Supply, b: Supply) -> Supply {
  if a == nothing { return b }
  if b == nothing { return a }
  pair = (min(a, b), max(a, b))
  if @sums.get(pair) is some(known) { return known }

  var best = List<Tally>()
  for x in @known.key_at(a) {
    for y in @known.key_at(b) { offer(edit best, add(x, y, @wanted)) }
  }

  total = @number(best)
  @sums[pair] = total
  total
}

// Adds the choice of taking a node whole, as one copy of a wanted piece, in place of its parts.
pub fn Supplies.or_whole(edit self, of_parts: Supply, piece: Size) -> Supply {
  var best = copy @known.key_at(of_parts)
  offer(edit best, List.filled_by(@wanted.size, at => Size(Int(at == piece))))
  @number(best)
}

fn Supplies.number(edit self, take tallies: List<Tally>) -> Supply {
  tallies.sort()
  u32(@known.position_or_insert(tallies, tallies.has(@wanted)))
}

// Spare copies aren't counted, which keeps the number of different tallies small.
fn add(a: [Size], b: [Size], wanted: [Size]) -> Tally {
  require a.size == wanted.size, b.size == wanted.size

  // No copy is made up, and none is dropped while it's still wanted.
  claim result.size == wanted.size
  claim every at, count in result { count <= a[at] + b[at] }
  claim every at, count in result { count == a[at] + b[at] or count == wanted[at] }

  List.filled_by(wanted.size, at => Size(min(a[at] + b[at], wanted[at])))
}

// Adds a tally unless one is as good already, and drops those that it beats.
fn offer(edit best: List<Tally>, take tally: Tally) {
  if best.any(other => covers(other, tally)) { return }
  best.retain(other => not covers(tally, other))
  best.push(tally)
}

fn covers(a: [Size], b: [Size]) -> Bool {
  require a.size == b.size

  for at, count in b {
    if a[at] < count { return false }
  }

  true
}
