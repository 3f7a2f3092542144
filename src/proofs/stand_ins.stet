// Why a search of a table in which each name is replaced by its stand-in finds just what trying
// each choice of forms would.

part of stand_ins

spec fn Likeness.is_of(
  self,
  table: [Node],
  forms: Forms,
  pieces: [Piece],
  character: Char,
) -> Bool {
  @strokes == meaning.strokes_of(table, character)
    and @is_allowed.size == pieces.size
    and every at, piece in pieces { @is_allowed[at] == forms.allows(piece, character) }
}

// The table with each name replaced by its stand-in. So several nodes may have the same name.
pub spec fn StandIns.put_in(self, table: [Node]) -> [Node] {
  opaque

  claim result.size == table.size
  claim every at, node in result {
    node.name == @name_for(table[at].name)
      and node.strokes == table[at].strokes
      and node.parts == table[at].parts
  }

  table.map(node => Node { ..node, name: @name_for(node.name) })
}

pub spec fn StandIns.name_for(self, name: Char?) -> Char? { @of(try name) }

pub spec fn StandIns.merged(self, pieces: [Piece]) -> [Piece] { pieces.map(piece => @merge(piece)) }

pub spec fn StandIns.replaced(self, pieces: [Piece]) -> [Piece] {
  pieces.map(piece => Piece { ..piece, character: @of(piece.character) })
}

// What a node has, it has in the table of stand-ins.

proof fn StandIns.shares_merge(self, shares: Shares, pieces: [Piece]) {
  require shares.add_up_to(pieces)
  claim Shares { earlier: @merged(shares.earlier), last: @merged(shares.last) }.add_up_to(
    @merged(pieces)
  )

  meaning.shares_are_a_permutation(shares, pieces)
  prove @merged(shares.earlier + shares.last) == @merged(shares.earlier) + @merged(shares.last)
}

proof fn StandIns.node_merges(self, table: [Node], at: Int, spot: Spot, pieces: [Piece]) {
  require meaning.has(table, at, spot, pieces)
  claim meaning.has(@put_in(table), at, spot, @merged(pieces))
  decreases (max(meaning.strokes_at(table, at), 0), max(at, 0), meaning.part_count(table, at) + 1)

  if meaning.parts_have(table, at, meaning.part_count(table, at), spot, pieces) {
    @parts_merge(table, at, meaning.part_count(table, at), spot, pieces)
  }
}

proof fn StandIns.parts_merge(
  self,
  table: [Node],
  at: Int,
  count: Int,
  spot: Spot,
  pieces: [Piece],
) {
  require meaning.parts_have(table, at, count, spot, pieces)
  claim meaning.parts_have(@put_in(table), at, count, spot, @merged(pieces))
  decreases (max(meaning.strokes_at(table, at), 0), max(at, 0), max(count, 0))

  if pieces.is_empty() { return }
  meaning.has_a_way(table, at, count, spot, pieces)
  prove every shares: Shares {
    if meaning.is_way(table, at, count, spot, pieces, shares) {
      meaning.parts_have(@put_in(table), at, count, spot, @merged(pieces))
    }
  } by {
    last = table[at].parts[count - 1]
    @parts_merge(table, at, count - 1, spot, shares.earlier)
    @node_merges(table, last.node, spots.enter(spot, last.side), shares.last)
    @shares_merge(shares, pieces)
    merged = Shares { earlier: @merged(shares.earlier), last: @merged(shares.last) }
    meaning.is_a_way(@put_in(table), at, count, spot, @merged(pieces), merged)
  }
}

// What a node has in the table of stand-ins, it has in some forms that are like them.

// Whether two lists have the same pieces in any order, but for stand-ins.
spec fn StandIns.are_alike(self, a: [Piece], b: [Piece]) -> Bool {
  every piece: Piece { @replaced(a).count_of(piece) == @replaced(b).count_of(piece) }
}

spec fn StandIns.merge_to(self, pieces: [Piece], merged: [Piece]) -> Bool {
  every piece: Piece { @merged(pieces).count_of(piece) == merged.count_of(piece) }
}

// Gives `earlier` as many of the pieces as a merged list has copies of, and leaves the rest.
spec fn StandIns.share_like(self, pieces: [Piece], room: [Piece]) -> Shares {
  opaque

  claim result.add_up_to(pieces)
  claim every piece: Piece {
    @merged(result.earlier).count_of(piece)
      == min(@merged(pieces).count_of(piece), room.count_of(piece))
  }

  decreases pieces.size

  last = pieces.last() else return Shares { earlier: [], last: [] }
  shares = @share_like(pieces[..pieces.size - 1], room)
  prove @merged(pieces) == @merged(pieces[..pieces.size - 1]) + [@merge(last)]
  prove @merged(shares.earlier + [last]) == @merged(shares.earlier) + [@merge(last)]
  if @merged(shares.earlier).count_of(@merge(last)) < room.count_of(@merge(last)) {
    Shares { ..shares, earlier: shares.earlier + [last] }
  } else {
    Shares { ..shares, last: shares.last + [last] }
  }
}

proof fn StandIns.halves_are_alike(self, a: [Piece], b: [Piece], shares: Shares, pieces: [Piece]) {
  require shares.add_up_to(pieces), @are_alike(a, shares.earlier), @are_alike(b, shares.last)
  claim @are_alike(a + b, pieces)

  permutation_map(shares.earlier + shares.last, pieces, piece => Piece {
    ..piece,
    character: @of(piece.character),
  })
}

proof fn StandIns.node_unmerges(
  self,
  table: [Node],
  at: Int,
  spot: Spot,
  merged: [Piece],
  pieces: [Piece],
) {
  require meaning.has(@put_in(table), at, spot, merged), @merge_to(pieces, merged)
  claim any found: Choice {
    @are_alike(found.pieces, pieces) and meaning.has(table, at, spot, found.pieces)
  }

  decreases (max(meaning.strokes_at(table, at), 0), max(at, 0), meaning.part_count(table, at) + 1)

  if meaning.parts_have(@put_in(table), at, meaning.part_count(table, at), spot, merged) {
    @parts_unmerge(table, at, meaning.part_count(table, at), spot, merged, pieces)
  } else if table[at].name is some(character) {
    prove is_permutation(@merged(pieces), merged)
    found = Choice { pieces: [Piece { ..pieces[0], character }] }
    prove @replaced(found.pieces) == @replaced(pieces)
  }
}

proof fn StandIns.parts_unmerge(
  self,
  table: [Node],
  at: Int,
  count: Int,
  spot: Spot,
  merged: [Piece],
  pieces: [Piece],
) {
  require meaning.parts_have(@put_in(table), at, count, spot, merged), @merge_to(pieces, merged)
  claim any found: Choice {
    @are_alike(found.pieces, pieces) and meaning.parts_have(table, at, count, spot, found.pieces)
  }

  decreases (max(meaning.strokes_at(table, at), 0), max(at, 0), max(count, 0))

  if merged.is_empty() { return }

  meaning.has_a_way(@put_in(table), at, count, spot, merged)
  prove every way: Shares {
    if meaning.is_way(@put_in(table), at, count, spot, merged, way) {
      any found: Choice {
        @are_alike(found.pieces, pieces)
          and meaning.parts_have(table, at, count, spot, found.pieces)
      }
    }
  } by {
    last = table[at].parts[count - 1]
    inner = spots.enter(spot, last.side)
    shares = @share_like(pieces, way.earlier)
    @shares_merge(shares, pieces)
    @parts_unmerge(table, at, count - 1, spot, way.earlier, shares.earlier)
    @node_unmerges(table, last.node, inner, way.last, shares.last)
    prove every a: Choice {
      every b: Choice {
        if @are_alike(a.pieces, shares.earlier)
            and meaning.parts_have(table, at, count - 1, spot, a.pieces)
            and @are_alike(b.pieces, shares.last)
            and meaning.has(table, last.node, inner, b.pieces) {
          any found: Choice {
            @are_alike(found.pieces, pieces)
              and meaning.parts_have(table, at, count, spot, found.pieces)
          }
        }
      }
    } by {
      found = Choice { pieces: a.pieces + b.pieces }
      @halves_are_alike(a.pieces, b.pieces, shares, pieces)
      meaning.is_a_way(table, at, count, spot, found.pieces, Shares {
        earlier: a.pieces,
        last: b.pieces,
      })
    }
  }
}

// Puts some pieces in the order of others that they're like.
spec fn StandIns.lined_up(self, found: [Piece], pieces: [Piece]) -> [Piece] {
  opaque

  decreases pieces.size

  last = @replaced(pieces).last() else return []
  at = @replaced(found).find(last) else return []
  @lined_up(found.without(at), pieces[..pieces.size - 1]) + [found[at]]
}

proof fn StandIns.lines_up(self, found: [Piece], pieces: [Piece]) {
  require @are_alike(found, pieces)
  claim meaning.is_among(@lined_up(found, pieces), found)
  claim @replaced(@lined_up(found, pieces)) == @replaced(pieces)
  decreases pieces.size

  last = @replaced(pieces).last() else return
  at = @replaced(found).find(last) else return
  prove @replaced(found.without(at)) == @replaced(found).without(at)
  prove @replaced(pieces) == @replaced(pieces[..pieces.size - 1]) + [last]
  @lines_up(found.without(at), pieces[..pieces.size - 1])
  prove @lined_up(found, pieces)
    == @lined_up(found.without(at), pieces[..pieces.size - 1]) + [found[at]]
}

// Any two lists with the same stand-ins are as good a choice as each other.
proof fn StandIns.are_as_good(
  self,
  table: [Node],
  forms: Forms,
  pieces: [Piece],
  a: [Piece],
  b: [Piece],
) {
  require @suit(table, forms, pieces), is_choice(forms, pieces, a), @replaced(a) == @replaced(b)
  claim is_choice(forms, pieces, b),
    meaning.strokes_asked(table, a) == meaning.strokes_asked(table, b)

  prove a.size == b.size
}

// Whether a node has some choice of forms that takes a number of strokes.
pub spec fn has_a_choice(
  table: [Node],
  forms: Forms,
  pieces: [Piece],
  at: Int,
  strokes: Int,
) -> Bool {
  opaque

  any choice: Choice {
    is_choice(forms, pieces, choice.pieces)
      and meaning.has(table, at, 0, choice.pieces)
      and meaning.strokes_asked(table, choice.pieces) == strokes
  }
}

// Nothing is found with stand-ins that no real choice finds.
pub proof fn StandIns.add_nothing(
  self,
  table: [Node],
  forms: Forms,
  pieces: [Piece],
  at: Int,
  choice: [Piece],
) {
  require @suit(table, forms, pieces), is_choice(forms, pieces, choice)
  require meaning.has(@put_in(table), at, 0, @merged(choice))
  claim has_a_choice(table, forms, pieces, at, meaning.strokes_asked(table, choice))

  @node_unmerges(table, at, 0, @merged(choice), choice)
  prove every found: Choice {
    if @are_alike(found.pieces, choice) and meaning.has(table, at, 0, found.pieces) {
      has_a_choice(table, forms, pieces, at, meaning.strokes_asked(table, choice))
    }
  } by {
    real = Choice { pieces: @lined_up(found.pieces, choice) }
    @lines_up(found.pieces, choice)
    form_meaning.node_has_fewer(table, at, 0, found.pieces, real.pieces)
    @are_as_good(table, forms, pieces, choice, real.pieces)
  }
}

// What a real choice finds is found by one that has only stand-ins, with as many strokes.
pub proof fn StandIns.lose_nothing(
  self,
  table: [Node],
  forms: Forms,
  pieces: [Piece],
  at: Int,
  choice: [Piece],
) {
  require @suit(table, forms, pieces),
    is_choice(forms, pieces, choice),
    meaning.has(table, at, 0, choice)

  spec other = @replaced(choice)
  claim @make_up(forms, pieces, other), meaning.has(@put_in(table), at, 0, @merged(other))
  claim meaning.strokes_asked(table, other) == meaning.strokes_asked(table, choice)

  @node_merges(table, at, 0, choice)
  prove @replaced(other) == @replaced(choice), @merged(other) == @merged(choice)
  @are_as_good(table, forms, pieces, choice, other)
}
