// What the matcher's states stand for, and why its steps follow the meaning of a search.

part of matcher

pub spec data Reach { by_spot: List<List<Tally>> }

pub spec fn Reach.at(self, spot: Spot) -> [Tally] {
  if spot < @by_spot.size { @by_spot[spot] } else { [] }
}

spec fn reach_of(supplies: Supplies, by_spot: BySpot) -> Reach {
  Reach { by_spot: by_spot[..].map(supply => supplies.tallies(supply)) }
}

pub spec fn Reach.is_nothing(self) -> Bool {
  every spot: Spot { tallies.is_nothing(@at(spot)) }
}

pub spec fn Reach.is_within(self, wanted: [Size]) -> Bool {
  every spot: Spot { tallies.are_within(@at(spot), wanted) }
}

spec fn Reach.is_moved(self, from: Reach, side: Side) -> Bool {
  every spot: Spot { @at(spot) == from.at(spots.enter(spot, side)) }
}

spec fn Reach.is_sum(self, a: Reach, b: Reach, wanted: [Size]) -> Bool {
  every spot: Spot { tallies.is_sum(@at(spot), a.at(spot), b.at(spot), wanted) }
}

pub spec fn Reach.is_step(
  self,
  earlier: Reach,
  of_part: Reach,
  side: Side,
  wanted: [Size],
) -> Bool {
  every spot: Spot {
    tallies.is_sum(@at(spot), earlier.at(spot), of_part.at(spots.enter(spot, side)), wanted)
  }
}

pub spec fn Reach.is_or_whole(self, of_parts: Reach, piece: Int, position: Position) -> Bool {
  every spot: Spot {
    if spots.fits(spot, position) {
      tallies.is_or_whole(@at(spot), of_parts.at(spot), piece)
    } else {
      @at(spot) == of_parts.at(spot)
    }
  }
}

proof fn Matcher.reads(self, state: Int) {
  require 0 <= state < @count()
  claim every spot: Spot {
    @reach(state).at(spot) == @supplies.tallies(@states.entry_list()[state].key[spot])
  }
}

proof fn Matcher.opens(self, state: Int) {
  require @is_valid(), 0 <= state < @count()
  claim @supplies.is_valid(), @is_valid_at(state), @reach(state).is_within(@wanted())
  claim every spot: Spot {
    @reach(state).at(spot) == @supplies.tallies(@states.entry_list()[state].key[spot])
  }
}

pub proof fn Matcher.is_within(self, state: Int) {
  require @is_valid(), 0 <= state < @count()
  claim @reach(state).is_within(@wanted())
}

pub proof fn Matcher.has_empty(self) {
  require @is_valid()
  claim @count() > 0, @reach(empty).is_nothing(), @reach(empty).is_within(@wanted())
}

proof fn Matcher.empty_adds_nothing(self, state: Int) {
  require @is_valid(), 0 <= state < @count()
  claim @reach(state).is_sum(@reach(empty), @reach(state), @wanted())

  @has_empty()
  @opens(state)
  prove every spot: Spot {
    tallies.is_sum(
      @reach(state).at(spot),
      @reach(empty).at(spot),
      @reach(state).at(spot),
      @wanted(),
    )
  }
}

proof fn Matcher.keeps_reach(self, earlier: Matcher) {
  require earlier.is_valid(), @supplies.follows(earlier.supplies), @count() >= earlier.count()
  require every state in 0..earlier.count() {
    @states.entry_list()[state].key == earlier.states.entry_list()[state].key
  }

  claim every state in 0..earlier.count() { @reach(state) == earlier.reach(state) }
}

proof fn Matcher.keeps_states(self, earlier: Matcher) {
  require earlier.is_valid(),
    @supplies.follows(earlier.supplies),
    identical(@states, earlier.states),
    identical(@joins, earlier.joins)
  claim @follows(earlier)

  @keeps_reach(earlier)
}

// Some pieces, and the same without repeats.
pub spec data Request { pieces: List<Piece>, kinds: List<Piece>, copies: List<Size> }

pub spec fn Request.is_valid(self) -> Bool {
  @copies.size == @kinds.size
    and @kinds.all_distinct(kind => kind)
    and (every piece in @pieces { @kinds.has(piece) })
    and every at, kind in @kinds { @copies[at] > 0 and @copies[at] == @pieces.count_of(kind) }
}

spec fn Request.includes(self, pieces: [Piece]) -> Bool {
  every piece: Piece { pieces.count_of(piece) <= @pieces.count_of(piece) }
}

spec fn Request.is_enough(self, tally: [Size], pieces: [Piece]) -> Bool {
  tally.size == @kinds.size and every at, kind in @kinds { pieces.count_of(kind) <= tally[at] }
}

spec fn Request.supplies(self, all: [Tally], pieces: [Piece]) -> Bool {
  any tally in all { @is_enough(tally, pieces) }
}

// A node's first few parts, and the node itself as one of the first few kinds of piece.
pub spec data Scope { node: Int, parts: Int, kinds: Int }

spec data Bag { pieces: List<Piece> }

spec fn Request.is_in(self, table: [Node], scope: Scope, spot: Spot, pieces: [Piece]) -> Bool {
  meaning.parts_have(table, scope.node, scope.parts, spot, pieces)
    or (pieces.size == 1
      and meaning.is_piece(table, scope.node, spot, pieces[0])
      and any at in 0..min(scope.kinds, @kinds.size) { @kinds[at] == pieces[0] })
}

// Whether a state supplies just those of the pieces that are in some of a node.
pub spec fn Request.means(self, reach: Reach, table: [Node], scope: Scope) -> Bool {
  opaque

  reach.is_within(@copies) and every spot: Spot {
    every bag: Bag {
      if @includes(bag.pieces) {
        @supplies(reach.at(spot), bag.pieces) == @is_in(table, scope, spot, bag.pieces)
      }
    }
  }
}

pub spec fn Request.all_of(self, table: [Node], node: Int) -> Scope {
  Scope { node, parts: meaning.part_count(table, node), kinds: @kinds.size }
}

proof fn Request.means_all(
  self,
  reach: Reach,
  table: [Node],
  node: Int,
  spot: Spot,
  pieces: [Piece],
) {
  require @is_valid(), @means(reach, table, @all_of(table, node)), @includes(pieces)
  claim @supplies(reach.at(spot), pieces) == meaning.has(table, node, spot, pieces),
    tallies.are_within(reach.at(spot), @copies)
}

proof fn Request.is_a_kind(self, pieces: [Piece], piece: Piece) {
  require @is_valid(), @includes(pieces), pieces.has(piece)
  claim @kinds.has(piece), pieces.count_of(piece) > 0
}

pub proof fn Request.starts(self, reach: Reach, table: [Node], node: Int) {
  require @is_valid(), reach.is_nothing(), reach.is_within(@copies)

  spec scope = Scope { node, parts: 0, kinds: 0 }
  claim @means(reach, table, scope)

  prove every spot: Spot {
    every bag: Bag {
      if @includes(bag.pieces) {
        @supplies(reach.at(spot), bag.pieces) == @is_in(table, scope, spot, bag.pieces)
      }
    }
  } by {
    if not bag.pieces.is_empty() { @is_a_kind(bag.pieces, bag.pieces[0]) }
  }
}

pub proof fn Request.decides(self, reach: Reach, table: [Node], node: Int) {
  require @is_valid(), @means(reach, table, @all_of(table, node))
  claim reach.at(0).has(@copies) == meaning.has(table, node, 0, @pieces)
}

// A state also decides on any few of the pieces, given their tally.
pub proof fn Request.decides_few(
  self,
  reach: Reach,
  table: [Node],
  node: Int,
  few: [Piece],
  tally: [Size],
) {
  require @is_valid(), @means(reach, table, @all_of(table, node))
  require every piece: Piece { few.count_of(piece) <= @pieces.count_of(piece) }
  require tally.size == @kinds.size, every at, kind in @kinds { tally[at] == few.count_of(kind) }
  claim tallies.reaches(reach.at(0), tally) == meaning.has(table, node, 0, few)

  @means_all(reach, table, node, 0, few)
}

// The copies of a piece that a tally has.
spec fn Request.allows(self, tally: [Size], piece: Piece) -> Int {
  claim result >= 0

  tally.get(@kinds.find(piece) else -1) else 0
}

// Gives a tally as many of the pieces as it has copies for, and leaves the rest.
spec fn Request.share_out(self, tally: [Size], pieces: [Piece]) -> Shares {
  opaque

  claim result.add_up_to(pieces)
  claim every piece: Piece {
    result.earlier.count_of(piece) == min(pieces.count_of(piece), @allows(tally, piece))
  }

  decreases pieces.size

  last = pieces.last() else return Shares { earlier: [], last: [] }
  shares = @share_out(tally, pieces[..pieces.size - 1])
  if shares.earlier.count_of(last) < @allows(tally, last) {
    Shares { ..shares, earlier: shares.earlier + [last] }
  } else {
    Shares { ..shares, last: shares.last + [last] }
  }
}

// A sum supplies some pieces if its two supplies have them between them, and only then.
proof fn Request.sum_supplies(
  self,
  total: [Tally],
  a: [Tally],
  b: [Tally],
  pieces: [Piece],
  shares: Shares,
) {
  require @is_valid(),
    tallies.is_sum(total, a, b, @copies),
    @includes(pieces),
    shares.add_up_to(pieces)
  require @supplies(a, shares.earlier), @supplies(b, shares.last)
  claim @supplies(total, pieces)

  x = a.first_where(each => @is_enough(each, shares.earlier)) else []
  y = b.first_where(each => @is_enough(each, shares.last)) else []
  prove every at, kind in @kinds { pieces.count_of(kind) <= min(x[at] + y[at], @copies[at]) }
}

proof fn Request.sum_is_shared(self, total: [Tally], a: [Tally], b: [Tally], pieces: [Piece]) {
  require @is_valid(), tallies.is_sum(total, a, b, @copies), @supplies(total, pieces)
  claim any shares: Shares {
    shares.add_up_to(pieces) and @supplies(a, shares.earlier) and @supplies(b, shares.last)
  }

  tally = total.first_where(each => @is_enough(each, pieces)) else []
  x = a.first_where(each => any y in b { tallies.is_added(tally, each, y, @copies) }) else []
  y = b.first_where(each => tallies.is_added(tally, x, each, @copies)) else []
  shares = @share_out(x, pieces)
  prove every at, kind in @kinds { @allows(x, kind) == x[at] }
  prove @is_enough(x, shares.earlier) and @is_enough(y, shares.last)
}

pub proof fn Request.takes_part(
  self,
  reach: Reach,
  earlier: Reach,
  of_part: Reach,
  table: [Node],
  node: Int,
  count: Int,
) {
  require @is_valid(), 0 <= count < meaning.part_count(table, node), reach.is_within(@copies)

  spec next = table[node].parts[count]
  spec scope = Scope { node, parts: count + 1, kinds: 0 }

  require meaning.is_smaller(table, next.node, node),
    reach.is_step(earlier, of_part, next.side, @copies)
  require @means(earlier, table, Scope { node, parts: count, kinds: 0 }),
    @means(of_part, table, @all_of(table, next.node))

  claim @means(reach, table, scope)

  prove every spot: Spot {
    every bag: Bag {
      if @includes(bag.pieces) {
        @supplies(reach.at(spot), bag.pieces) == @is_in(table, scope, spot, bag.pieces)
      }
    }
  } by {
    inner = spots.enter(spot, next.side)
    prove every shares: Shares {
      if shares.add_up_to(bag.pieces) {
        meaning.is_way(table, node, count + 1, spot, bag.pieces, shares)
          == (@supplies(earlier.at(spot), shares.earlier)
            and @supplies(of_part.at(inner), shares.last))
      }
    } by {
      @means_all(of_part, table, next.node, inner, shares.last)
    }

    meaning.has_a_way(table, node, count + 1, spot, bag.pieces)
    if @supplies(reach.at(spot), bag.pieces) {
      @sum_is_shared(reach.at(spot), earlier.at(spot), of_part.at(inner), bag.pieces)
    } else {
      prove every shares: Shares {
        not meaning.is_way(table, node, count + 1, spot, bag.pieces, shares)
      } by {
        @sum_supplies(reach.at(spot), earlier.at(spot), of_part.at(inner), bag.pieces, shares)
      }

      prove not bag.pieces.is_empty()
    }
  }
}

// A part that holds nothing leaves a node's state as it is.
pub proof fn Reach.stays(self, of_part: Reach, side: Side, wanted: [Size]) {
  require @is_within(wanted), of_part.is_nothing(), of_part.is_within(wanted)
  claim @is_step(self, of_part, side, wanted)
}

proof fn Request.has_just_one(self, tally: [Size], pieces: [Piece], at: Int) {
  require @is_valid(),
    0 <= at < @kinds.size,
    @includes(pieces),
    @is_enough(tally, pieces),
    tallies.is_one_of(tally, at)
  claim pieces.is_empty() or pieces == [@kinds[at]]

  prove every piece in pieces { piece == @kinds[at] }
}

proof fn Request.whole_supplies(self, total: [Tally], of_parts: [Tally], at: Int, pieces: [Piece]) {
  require @is_valid(),
    0 <= at < @kinds.size,
    @includes(pieces),
    tallies.is_or_whole(total, of_parts, at),
    tallies.are_within(total, @copies)
  claim @supplies(total, pieces)
    == (@supplies(of_parts, pieces) or pieces.is_empty() or pieces == [@kinds[at]])

  prove every tally in total {
    if @is_enough(tally, pieces) and tallies.is_one_of(tally, at) {
      pieces.is_empty() or pieces == [@kinds[at]]
    }
  } by {
    @has_just_one(tally, pieces, at)
  }
}

pub proof fn Request.takes_whole(self, reach: Reach, of_parts: Reach, table: [Node], scope: Scope) {
  require @is_valid(),
    0 <= scope.kinds < @kinds.size,
    0 <= scope.node < table.size,
    table[scope.node].name == @kinds[scope.kinds].character
  require @means(of_parts, table, scope),
    reach.is_within(@copies),
    reach.is_or_whole(of_parts, scope.kinds, @kinds[scope.kinds].position)

  spec wider = Scope { ..scope, kinds: scope.kinds + 1 }
  claim @means(reach, table, wider)

  prove every spot: Spot {
    every bag: Bag {
      if @includes(bag.pieces) {
        @supplies(reach.at(spot), bag.pieces) == @is_in(table, wider, spot, bag.pieces)
      }
    }
  } by {
    if spots.fits(spot, @kinds[scope.kinds].position) {
      @whole_supplies(reach.at(spot), of_parts.at(spot), scope.kinds, bag.pieces)
    }
  }
}

// Kinds of piece that a node isn't make no difference to it.
pub proof fn Request.skips(self, reach: Reach, table: [Node], scope: Scope, end: Int) {
  require @means(reach, table, scope),
    0 <= scope.kinds <= end <= @kinds.size,
    0 <= scope.node < table.size
  require every at in scope.kinds..end { table[scope.node].name != @kinds[at].character }
  claim @means(reach, table, Scope { ..scope, kinds: end })
}

pub spec fn Matcher.is_for(self, request: Request) -> Bool {
  @is_valid() and request.is_valid() and @wanted() == request.copies
}

pub spec fn Matcher.means(
  self,
  request: Request,
  table: [Node],
  scope: Scope,
  state: State,
) -> Bool {
  state < @count() and request.means(@reach(state), table, scope)
}

// Whether there's a state and a side for each of a node's parts, in order.
pub spec fn Matcher.are_parts(
  self,
  request: Request,
  table: [Node],
  node: Int,
  parts: [Part],
  known: [State],
) -> Bool {
  0 <= node < table.size
    and parts.size == table[node].parts.size
    and every at, each in table[node].parts {
      meaning.is_smaller(table, each.node, node)
        and parts[at].node < known.size
        and @means(request, table, request.all_of(table, each.node), known[parts[at].node])
        and parts[at].side == each.side
    }
}

pub proof fn Matcher.starts(self, request: Request, table: [Node], node: Int) {
  require @is_for(request)
  claim @means(request, table, Scope { node, parts: 0, kinds: 0 }, empty)

  request.starts(@reach(empty), table, node)
}
