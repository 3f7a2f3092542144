// Decides which nodes meet a request, as an automaton that's built while it runs.
//
// What a node can supply depends on the spot that it ends up in, which isn't known on the way up.
// So its state has a supply for each spot. Tens of thousands of nodes share a few dozen states, so
// each step from one state to another is worked out once, and looked up after that.

part proofs/matcher

import ./layout { Part, Side }
import ./meaning { Node, Shares }
import ./search { Piece }
import ./spots { Position, Spot, spot_count }
import ./tallies { Supplies, Supply, Tally }

pub type State = u32

// The state of a node that holds none of the wanted pieces.
pub const empty: State = 0

const side_count = Side.all.size

type BySpot = [Supply; spot_count]
type Known { is_match: Bool, on_side: [State?; side_count] }

pub type Matcher {
  supplies: Supplies,
  states: Map<BySpot, Known>,  // each at the position that's its number
  joins: Map<(State, State), State>,
}

pub spec fn Matcher.count(self) -> Int { @states.size }

pub spec fn Matcher.wanted(self) -> [Size] { @supplies.wanted }

// What a state stands for, which is the tallies that it reaches in each spot.
pub spec fn Matcher.reach(self, state: Int) -> Reach {
  opaque

  if 0 <= state < @states.size {
    reach_of(@supplies, @states.entry_list()[state].key)
  } else {
    Reach { by_spot: [] }
  }
}

pub spec fn Matcher.is_valid(self) -> Bool {
  opaque

  @supplies.is_valid()
    and @count() > 0
    and @reach(empty).is_nothing()
    and (every state in 0..@count() { @is_valid_at(state) })
    and every (a, b), joined in @joins {
      max(a, max(b, joined)) < @count() and @reach(joined).is_sum(@reach(a), @reach(b), @wanted())
    }
}

spec fn Matcher.is_valid_at(self, state: Int) -> Bool {
  entry = @states.entry_list().get(state) else return false
  (every supply in entry.key { supply < @supplies.count() })
    and entry.value.is_match == @reach(state).at(spots.whole_character).has(@wanted())
    and every side: Side {
      if entry.value.on_side[Int(side)] is some(moved) {
        moved < @count() and @reach(moved).is_moved(@reach(state), side)
      }
    }
}

// Whether the states that there were before still stand for the same.
pub spec fn Matcher.follows(self, earlier: Matcher) -> Bool {
  @is_valid()
    and @wanted() == earlier.wanted()
    and @count() >= earlier.count()
    and every state in 0..earlier.count() { @reach(state) == earlier.reach(state) }
}

// Returns the pieces without their repeats, and the number of copies that are asked for of each.
pub fn kinds_of(pieces: [Piece]) -> (List<Piece>, List<Size>) {
  claim never panics
  claim Request { pieces, kinds: result.0, copies: result.1 }.is_valid()

  var copies = Map<Piece, Size>()
  for at, piece in pieces {
    invariant every kind: Piece {
      copies.get(kind)
        == if pieces[..at].has(kind) { some(Size(pieces[..at].count_of(kind))) } else { none }
    }

    copies[piece] = (copies.get(piece) else 0) + 1
  }

  (copies.keys(), copies.values())
}

// `wanted` has the number of copies that are asked for of each piece.
pub fn Matcher.new(take wanted: List<Size>) -> Matcher {
  claim never panics
  claim result.is_valid(), result.wanted() == old wanted

  var matcher = Matcher { supplies: Supplies(wanted), states: Map(), joins: Map() }
  is_match = matcher.supplies.is_complete(tallies.nothing)
  matcher.states[[tallies.nothing; spot_count]] = Known { is_match, on_side: [none; side_count] }
  matcher
}

// Whether a node in this state, as a whole character, meets the request.
pub fn Matcher.is_match(self, state: State) -> Bool {
  proved require @is_valid(), state < @count()
  claim never panics
  claim result == @reach(state).at(spots.whole_character).has(@wanted())

  @states.value_at(state).is_match
}

// Whether it has as many copies of each piece as a tally, which may be fewer than the request's.
pub fn Matcher.has(self, state: State, tally: [Size]) -> Bool {
  proved require @is_valid(), state < @count(), tally.size == @wanted().size
  claim never panics
  claim result == tallies.reaches(@reach(state).at(spots.whole_character), tally)

  proof @opens(state)
  @supplies.has(@states.key_at(state)[spots.whole_character], tally)
}

// Returns the state of a node that is one of the wanted pieces, given the state from its parts.
fn Matcher.or_whole(edit self, of_parts: State, piece: Size, position: Position) -> State {
  proved require @is_valid(), of_parts < @count(), (@wanted().get(piece) else 0) > 0
  claim never panics
  claim @follows(old self),
    result < @count(),
    @reach(result).is_or_whole(@reach(of_parts), piece, position)

  var by_spot: BySpot = copy @states.key_at(of_parts)
  for spot in 0..spot_count {
    invariant @supplies.follows(old @supplies)
      and every supply in by_spot { supply < @supplies.count() }
    invariant every each: Spot {
      before = (old self).reach(of_parts).at(each)
      if each < spot and spots.fits(each, position) {
        tallies.is_or_whole(@supplies.tallies(by_spot[each]), before, piece)
      } else {
        @supplies.tallies(by_spot[each]) == before
      }
    }

    if spots.fits(spot, position) { by_spot[spot] = @supplies.or_whole(by_spot[spot], piece) }
  }

  proof @keeps_states(old self)
  @number(by_spot)
}

// Returns a node's state. Each of its parts gives the position of its own state in `known`.
pub inline fn Matcher.state_of(
  edit self,
  request: ProofOnly<Request>,
  table: ProofOnly<List<Node>>,
  node: ProofOnly<Int>,
  kinds: [Piece],
  name: Char?,
  parts: [Part],
  known: [State],
) -> State {
  proved require @is_for(request), request.kinds == kinds, 0 <= node < table.size
  proved require name == table[node].name, @are_parts(request, table, node, parts, known)
  claim never panics
  claim @follows(old self), @means(request, table, request.all_of(table, node), result)

  proof @starts(request, table, node)
  var state = empty
  for at, each in parts {
    spec scope = Scope { node, parts: at, kinds: 0 }

    // The state covers the parts so far.
    invariant @follows(old self) and @means(request, table, scope, state)

    state = @take_part(request, table, proof_only(scope), state, known[each.node], each.side)
  }

  for at, kind in kinds {
    spec scope = Scope { node, parts: parts.size, kinds: at }

    // It covers them all, and the node itself as each kind so far.
    invariant @follows(old self) and @means(request, table, scope, state)

    if name == kind.character {
      state = @take_whole(request, table, proof_only(scope), state, at, kind.position)
    } else {
      proof request.skips(@reach(state), table, scope, at + 1)
    }
  }

  state
}

// Returns a node's state, given the state from its first few parts, and that of the next one.
pub inline fn Matcher.take_part(
  edit self,
  request: ProofOnly<Request>,
  table: ProofOnly<List<Node>>,
  scope: ProofOnly<Scope>,
  earlier: State,
  of_part: State,
  side: Side,
) -> State {
  proved require @is_for(request),
    @means(request, table, scope, earlier),
    scope.kinds == 0,
    0 <= scope.parts < meaning.part_count(table, scope.node)
  proved require table[scope.node].parts[scope.parts].side == side,
    meaning.is_smaller(table, table[scope.node].parts[scope.parts].node, scope.node)
  proved require @means(
    request,
    table,
    request.all_of(table, table[scope.node].parts[scope.parts].node),
    of_part,
  )
  claim never panics
  claim @follows(old self),
    @means(request, table, Scope { ..scope, parts: scope.parts + 1 }, result)

  moved = @on_side(of_part, side)
  state = @join(earlier, moved)
  proof @opens(state)
  proof request.takes_part(
    @reach(state),
    @reach(earlier),
    @reach(of_part),
    table,
    scope.node,
    scope.parts,
  )
  state
}

// Returns a node's state, given its state so far, if it is the next kind of piece.
pub inline fn Matcher.take_whole(
  edit self,
  request: ProofOnly<Request>,
  table: ProofOnly<List<Node>>,
  scope: ProofOnly<Scope>,
  earlier: State,
  kind: Size,
  position: Position,
) -> State {
  proved require @is_for(request),
    @means(request, table, scope, earlier),
    scope.kinds == kind,
    kind < request.kinds.size
  proved require table.get(scope.node)?.name == request.kinds[kind].character,
    position == request.kinds[kind].position
  claim never panics
  claim @follows(old self), @means(request, table, Scope { ..scope, kinds: kind + 1 }, result)

  state = @or_whole(earlier, kind, position)
  proof @opens(state)
  proof request.takes_whole(@reach(state), @reach(earlier), table, scope)
  state
}

// Returns what a part on one side of a node adds to that node's state.
fn Matcher.on_side(edit self, state: State, side: Side) -> State {
  proved require @is_valid(), state < @count()
  claim never panics
  claim @follows(old self), result < @count(), @reach(result).is_moved(@reach(state), side)

  proof @opens(state)
  if @states.value_at(state).on_side[Int(side)] is some(known) { return known }

  of_part = @states.key_at(state)
  var by_spot = [tallies.nothing; spot_count]
  for spot in 0..spot_count {
    invariant every each: Spot {
      by_spot[each] == if each < spot { of_part[spots.enter(each, side)] } else { tallies.nothing }
    }

    by_spot[spot] = of_part[spots.enter(spot, side)]
  }

  moved = @number(by_spot)
  spec before = self
  @states.value_at(state).on_side[Int(side)] = moved
  proof {
    @keeps_reach(before)
    prove every each in 0..@count() { @is_valid_at(each) } by { prove before.is_valid_at(each) }
  }

  moved
}

// Returns a node's state, given what each of its two parts adds.
fn Matcher.join(edit self, a: State, b: State) -> State {
  proved require @is_valid(), a < @count(), b < @count()
  claim never panics
  claim @follows(old self),
    result < @count(),
    @reach(result).is_sum(@reach(a), @reach(b), @wanted())

  proof @opens(a)
  proof @opens(b)
  proof @empty_adds_nothing(b)
  if a == empty { return b }
  proof unfold @is_valid()
  if @joins.get((a, b)) is some(known) { return known }

  var by_spot: BySpot = copy @states.key_at(a)
  other = @states.key_at(b)
  for spot in 0..spot_count {
    invariant @supplies.follows(old @supplies)
      and every supply in by_spot { supply < @supplies.count() }
    invariant every each: Spot {
      before = (old self).reach(a).at(each)
      if each < spot {
        tallies.is_sum(
          @supplies.tallies(by_spot[each]),
          before,
          (old self).reach(b).at(each),
          @wanted(),
        )
      } else {
        @supplies.tallies(by_spot[each]) == before
      }
    }

    by_spot[spot] = @supplies.sum(by_spot[spot], other[spot])
  }

  proof @keeps_states(old self)
  joined = @number(by_spot)
  spec before = self
  @joins[(a, b)] = joined
  proof {
    @keeps_reach(before)
    unfold before.is_valid()
    prove every each in 0..@count() { @is_valid_at(each) } by { prove before.is_valid_at(each) }
    unfold @is_valid()
  }

  joined
}

fn Matcher.number(edit self, by_spot: BySpot) -> State {
  proved require @is_valid(), every supply in by_spot { supply < @supplies.count() }
  claim never panics
  claim @follows(old self), result < @count()
  claim every spot: Spot {
    @reach(result).at(spot) == (old @supplies).tallies(by_spot[spot])
  }

  proof unfold @is_valid()
  is_match = @supplies.is_complete(by_spot[spots.whole_character])
  state = u32(@states.position_or_insert(by_spot, Known { is_match, on_side: [none; side_count] }))
  proof {
    @keeps_reach(old self)
    @reads(state)
  }

  state
}
