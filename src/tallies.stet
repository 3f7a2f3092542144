// Keeps track of how much of a request one piece can supply.
//
// A tally counts the separate copies that were found of each wanted piece. One tally isn't enough
// to describe a node, since 林 can supply a 林 or two 木, but not all three. So a node has a
// supply, which is each tally that it can reach and that no other beats. A search meets the same
// few supplies over and over, so they're numbered, and each sum of two is worked out once.

pub type Tally = List<Size>

pub type Supply = u32

// The supply of a node that holds none of the wanted pieces.
pub const nothing: Supply = 0

pub type Supplies {
  pub readonly wanted: Tally,
  known: Map<List<Tally>, Bool>,  // whether each is complete, at the position that's its number
  sums: Map<(Supply, Supply), Supply>,
}

pub spec fn Supplies.count(self) -> Int { @known.size }

pub spec fn Supplies.tallies(self, supply: Int) -> [Tally] {
  if 0 <= supply < @known.size { @known.entry_list()[supply].key } else { [] }
}

pub spec fn Supplies.is_valid(self) -> Bool {
  @count() > 0
    and is_nothing(@tallies(0))
    and (every supply in 0..@count() {
      are_within(@tallies(supply), @wanted)
        and @known.entry_list()[supply].value == @tallies(supply).has(@wanted)
    })
    and every (a, b), total in @sums {
      max(a, max(b, total)) < @count()
        and is_sum(@tallies(total), @tallies(a), @tallies(b), @wanted)
    }
}

// Whether the supplies that had numbers before still have them.
pub spec fn Supplies.follows(self, earlier: Supplies) -> Bool {
  @is_valid()
    and @wanted == earlier.wanted
    and @count() >= earlier.count()
    and every supply in 0..earlier.count() { @tallies(supply) == earlier.tallies(supply) }
}

pub spec fn is_nothing(tallies: [Tally]) -> Bool {
  tallies.size == 1 and every count in tallies[0] { count == 0 }
}

pub spec fn are_within(tallies: [Tally], wanted: [Size]) -> Bool {
  every tally in tallies { is_over(wanted, tally) }
}

pub spec fn is_over(a: [Size], b: [Size]) -> Bool {
  a.size == b.size and every at, count in b { count <= a[at] }
}

// Whether any tally is as good as one.
pub spec fn reaches(tallies: [Tally], tally: [Size]) -> Bool {
  any each in tallies { is_over(each, tally) }
}

pub spec fn is_added(tally: [Size], x: [Size], y: [Size], wanted: [Size]) -> Bool {
  tally.size == wanted.size
    and x.size == wanted.size
    and y.size == wanted.size
    and every at, count in tally { count == min(x[at] + y[at], wanted[at]) }
}

// Whether a supply has just the best of the sums of a tally from one and a tally from another.
pub spec fn is_sum(total: [Tally], a: [Tally], b: [Tally], wanted: [Size]) -> Bool {
  opaque

  (every tally in total { is_some_sum(tally, a, b, wanted) }) and every x in a {
    every y in b { reaches_sum(total, x, y, wanted) }
  }
}

pub spec fn is_some_sum(tally: [Size], a: [Tally], b: [Tally], wanted: [Size]) -> Bool {
  any x in a {
    any y in b { is_added(tally, x, y, wanted) }
  }
}

pub spec fn reaches_sum(total: [Tally], x: [Size], y: [Size], wanted: [Size]) -> Bool {
  any each in total {
    each.size == wanted.size
      and x.size == wanted.size
      and y.size == wanted.size
      and every at, count in each { count >= min(x[at] + y[at], wanted[at]) }
  }
}

pub spec fn is_one_of(tally: [Size], piece: Int) -> Bool {
  every at, count in tally { count == Int(at == piece) }
}

// Whether a supply has just the best of another's tallies and one copy of a piece.
pub spec fn is_or_whole(total: [Tally], of_parts: [Tally], piece: Int) -> Bool {
  (every tally in total { of_parts.has(tally) or is_one_of(tally, piece) })
    and (every tally in of_parts { reaches(total, tally) })
    and any tally in total { (tally.get(piece) else 0) > 0 }
}

// `wanted` has the number of copies that are asked for of each piece.
pub fn Supplies.new(take wanted: List<Size>) -> Supplies {
  claim never panics
  claim result.is_valid(), result.wanted == old wanted

  zeros = List<Size>.filled(wanted.size, 0)
  var supplies = Supplies { wanted, known: Map(), sums: Map() }
  supplies.known[[zeros]] = zeros == supplies.wanted
  supplies
}

// Whether a supply has everything that's wanted at once.
pub fn Supplies.is_complete(self, supply: Supply) -> Bool {
  proved require @is_valid(), supply < @count()
  claim never panics
  claim result == @tallies(supply).has(@wanted)

  @known.value_at(supply)
}

// Whether a supply has all the copies of a tally at once.
pub fn Supplies.has(self, supply: Supply, tally: [Size]) -> Bool {
  proved require @is_valid(), supply < @count(), tally.size == @wanted.size
  claim never panics
  claim result == reaches(@tallies(supply), tally)

  @known.key_at(supply).any(each => covers(each, tally))
}

// Returns what two pieces that don't overlap can supply together.
pub fn Supplies.sum(edit self, a: Supply, b: Supply) -> Supply {
  proved require @is_valid(), a < @count(), b < @count()
  claim never panics
  claim @follows(old self),
    result < @count(),
    is_sum(@tallies(result), @tallies(a), @tallies(b), @wanted)

  if a == nothing { return b }
  if b == nothing { return a }
  pair = (min(a, b), max(a, b))
  if @sums.get(pair) is some(known) {
    proof sum_either_way(@tallies(known), @tallies(a), @tallies(b), @wanted)
    return known
  }

  total = @number(best_sums(@known.key_at(a), @known.key_at(b), @wanted))
  proof sum_either_way(@tallies(total), @tallies(a), @tallies(b), @wanted)
  @sums[pair] = total
  total
}

pub proof fn sum_either_way(total: [Tally], a: [Tally], b: [Tally], wanted: [Size]) {
  require are_within(a, wanted), are_within(b, wanted)
  claim is_sum(total, a, b, wanted) == is_sum(total, b, a, wanted)
  claim if (is_nothing(a) and total == b) or (is_nothing(b) and total == a) {
    is_sum(total, a, b, wanted)
  }
}

// Returns the sums of a tally from each list that no other sum beats, in order.
fn best_sums(a: [Tally], b: [Tally], wanted: [Size]) -> List<Tally> {
  proved require are_within(a, wanted), are_within(b, wanted)
  claim never panics
  claim are_within(result, wanted), is_sum(result, a, b, wanted)

  var best = List<Tally>()
  for i, x in a {
    invariant are_within(best, wanted) and every tally in best { is_some_sum(tally, a, b, wanted) }
    invariant every each in a[..i] {
      every y in b { reaches_sum(best, each, y, wanted) }
    }

    for j, y in b {
      invariant are_within(best, wanted)
        and every tally in best { is_some_sum(tally, a, b, wanted) }
      invariant every each in a[..i] {
        every other in b { reaches_sum(best, each, other, wanted) }
      }

      invariant every other in b[..j] { reaches_sum(best, x, other, wanted) }

      offer(edit best, add(x, y, wanted))
    }
  }

  best.sort()
  best
}

// Adds the choice of taking a node whole, as one copy of a wanted piece, in place of its parts.
pub fn Supplies.or_whole(edit self, of_parts: Supply, piece: Size) -> Supply {
  proved require @is_valid(), of_parts < @count(), (@wanted.get(piece) else 0) > 0
  claim never panics
  claim @follows(old self),
    result < @count(),
    is_or_whole(@tallies(result), @tallies(of_parts), piece)

  var best = copy @known.key_at(of_parts)
  offer(edit best, List.filled_by(@wanted.size, at => Size(Int(at == piece))))
  best.sort()
  @number(best)
}

// The tallies are in order, so that equal supplies get the same number.
fn Supplies.number(edit self, tallies: List<Tally>) -> Supply {
  proved require @is_valid(), are_within(tallies, @wanted)
  claim never panics
  claim @follows(old self), result < @count(), @tallies(result) == tallies

  u32(@known.position_or_insert(tallies, tallies.has(@wanted)))
}

// Spare copies aren't counted, which keeps the number of different tallies small.
fn add(a: [Size], b: [Size], wanted: [Size]) -> Tally {
  require a.size == wanted.size, b.size == wanted.size

  // No copy is made up, and none is dropped while it's still wanted.
  claim result.size == wanted.size
  claim every at, count in result { count <= a[at] + b[at] }
  claim every at, count in result { count == a[at] + b[at] or count == wanted[at] }
  claim is_added(result, a, b, wanted)

  List.filled_by(wanted.size, at => Size(min(a[at] + b[at], wanted[at])))
}

// Adds a tally unless one is as good already, and drops those that it beats.
fn offer(edit best: List<Tally>, take tally: Tally) {
  proved require every each in best { each.size == tally.size }
  claim never panics
  claim every each in best { (old best).has(each) or each == old tally }
  claim reaches(best, old tally), every each in old best { reaches(best, each) }

  if best.any(other => covers(other, tally)) { return }
  best.retain(other => not covers(tally, other))
  best.push(tally)
}

fn covers(a: [Size], b: [Size]) -> Bool {
  require a.size == b.size
  claim never panics
  claim result == is_over(a, b)

  for at, count in b {
    if a[at] < count { return false }
  }

  true
}
