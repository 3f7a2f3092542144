// Decides which nodes meet a request, as an automaton that's built while it runs.
//
// What a node can supply depends on the spot that it ends up in, which isn't known on the way up.
// So its state has a supply for each spot. Tens of thousands of nodes share a few dozen states, so
// each step from one state to another is worked out once, and looked up after that.

import ./layout { Side }
import ./spots { Position, spot_count }
import ./tallies { Supplies, Supply }

pub type State = u32

// The state of a node that holds none of the wanted pieces.
pub const empty: State = 0

const side_count = Side.all.size

type BySpot = [Supply; spot_count]
type Known { is_match: Bool, on_side: [State?; side_count] }

pub type Matcher {
  supplies: Supplies,
  states: Map<BySpot, Known>,  // each at the position that's its number
  joins: Map<(State, State), State>,
}

// `wanted` has the number of copies that are asked for of each piece.
pub fn Matcher.new(take wanted: List<Size>) -> Matcher {
  var matcher = Matcher { supplies: Supplies(wanted), states: Map(), joins: Map() }
  _ = matcher.number([tallies.nothing; spot_count])
  matcher
}

// Whether a node in this state, as a whole character, meets the request.
pub fn Matcher.is_match(self, state: State) -> Bool { @states.value_at(state).is_match }

// Returns the state of a node that is one of the wanted pieces, given the state from its parts.
pub fn Matcher.or_whole(edit self, of_parts: State, piece: Size, position: Position) -> State {
  var by_spot: BySpot = copy @states.key_at(of_parts)
  for spot, edit supply in by_spot {
    if spots.fits(spot, position) { supply = @supplies.or_whole(supply, piece) }
  }

  @number(by_spot)
}

// Returns what a part on one side of a node adds to that node's state.
pub fn Matcher.on_side(edit self, state: State, side: Side) -> State {
  if @states.value_at(state).on_side[Int(side)] is some(known) { return known }

  of_part = @states.key_at(state)
  var by_spot = [tallies.nothing; spot_count]
  for spot, edit supply in by_spot { supply = of_part[spots.enter(spot, side)] }
  moved = @number(by_spot)
  @states.value_at(state).on_side[Int(side)] = moved
  moved
}

// Returns a node's state, given what each of its two parts adds.
pub fn Matcher.join(edit self, a: State, b: State) -> State {
  if a == empty { return b }
  if @joins.get((a, b)) is some(known) { return known }

  var by_spot: BySpot = copy @states.key_at(a)
  other = @states.key_at(b)
  for spot, edit supply in by_spot { supply = @supplies.sum(supply, other[spot]) }
  joined = @number(by_spot)
  @joins[(a, b)] = joined
  joined
}

fn Matcher.number(edit self, by_spot: BySpot) -> State {
  is_match = @supplies.is_complete(by_spot[spots.whole_character])
  u32(@states.position_or_insert(by_spot, Known { is_match, on_side: [none; side_count] }))
}
