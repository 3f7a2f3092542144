// A choice is a request with each piece put in one of its forms, or left as it is. This works out
// which choices a search has to try.
//
// Twelve pieces with three other forms each make 16 million. So when there are many, they're built
// up a piece at a time, and one is dropped as soon as no character that has its first pieces could
// do better by it than by a choice that's been kept.

part proofs/choices

import ./form_meaning { Choice, holds, is_choice, is_option, strokes_left }
import ./forms { Forms, can_search }
import ./graphs { Graph }
import ./meaning { Node }
import ./search { Match, Piece, UnknownPiece }

// Up to this many, it's quicker to try them all than to rule any out.
pub const few = 64

// Returns some choices, among which is one that leaves fewest strokes for each character.
pub fn worth_trying(graph: Graph, forms: Forms, pieces: [Piece]) -> List<List<Piece>>
    fails UnknownPiece {
  spec table = graph.table()
  proved require can_search(graph, forms, pieces)
  claim never panics except ["deep recursion"]
  claim terminates
  claim succeeds and are_enough(table, forms, pieces, result)

  if all(forms, pieces, few, _ => true) is some(choices) { return choices }

  var hunt = Hunt { most_from: bounds(graph, forms, pieces) }
  hunt.complete(graph, forms, pieces, [])
  take hunt.kept
}

// Counts the choices whose characters are all usable, but no further than some number.
pub fn count_for(
  forms: Forms,
  pieces: [Piece],
  most: u32,
  is_usable: pure fn(Char) -> Bool,
) -> u32 {
  require most > 0
  claim never panics
  claim result <= most

  var total: i128 = 1
  for piece in pieces {
    total *= Int(is_usable(piece.character)) + forms.allowed_for(piece).count(is_usable)
    if total >= most { return most }
  }

  u32(total)
}

// Returns the choices whose characters are all usable, unless there are more than some number.
pub fn all(
  forms: Forms,
  pieces: [Piece],
  most: u16,
  is_usable: pure fn(Char) -> Bool,
) -> List<List<Piece>>? {
  claim never panics
  claim if result is some(list) { are_starts(forms, pieces, list, pieces.size, is_usable) }

  if count_for(forms, pieces, u32(most) + 1, is_usable) > most { return none }

  var choices: List<List<Piece>> = [copy pieces]
  for at, piece in pieces {
    invariant are_starts(forms, pieces, choices, at, is_usable)

    spec before = choices
    changed = in_each_form(choices, at, forms.allowed_for(piece), is_usable)
    if not is_usable(piece.character) { choices.clear() }
    proof starts_grow(forms, pieces, at, is_usable, before, choices, changed)
    choices.append(changed)
  }

  choices
}

// Returns each choice with one of its pieces in each usable form.
fn in_each_form(
  choices: [List<Piece>],
  at: Size,
  others: [Char],
  is_usable: pure fn(Char) -> Bool,
) -> List<List<Piece>> {
  proved require every choice in choices { at < choice.size }
  claim never panics
  claim are_changes(result, choices, at, others, is_usable)

  var changed = List<List<Piece>>()
  for form in others {
    if not is_usable(form) { continue }
    more = choices.map(choice => in_form(choice, at, form))
    changed.append(more)
  }

  changed
}

// Returns a choice with one of its pieces in some form.
fn in_form(take choice: List<Piece>, at: Size, form: Char) -> List<Piece> {
  require at < choice.size
  claim result == with_form(old choice, at, form)

  choice[at].character = form
  choice
}

// Returns a piece as itself and in each of its forms. Those with the most strokes come first, since
// they make the best matches.
fn options_by_strokes(graph: Graph, forms: Forms, piece: Piece) -> List<Piece> {
  proved require can_search(graph, forms, [piece])
  claim never panics
  claim every option: Piece { result.has(option) == is_option(forms, piece, option) }

  var options = forms.allowed_for(piece).map(character => Piece { ..piece, character })
  options.insert(0, piece)
  prove every option: Piece { options.has(option) == is_option(forms, piece, option) }
  prove meaning.are_listed(graph.table(), options)
  var weighed = options.map(option => (graph.strokes_of(option.character), option))
  weighed.sort_by_int(((strokes, _)) => -strokes)
  weighed.map(((_, option)) => option)
}

// The most strokes that some pieces could take from each character. One that's left out can't have
// them. It's a bound, since it supposes that they never compete for a copy.
type Bound = Map<Char, u64>

// Returns a bound for the pieces from each one on, and then an empty one.
fn bounds(graph: Graph, forms: Forms, pieces: [Piece]) -> List<Bound> fails UnknownPiece {
  spec table = graph.table()
  proved require can_search(graph, forms, pieces)
  claim never panics except ["deep recursion"]
  claim succeeds and are_bounds(table, forms, pieces, result)

  proof graph.has_a_table()
  var most_from = List.filled(pieces.size + 1, Bound())
  for at, piece in reverse pieces {
    // The bounds are built from the last piece back, each on the one after it.
    invariant every i in at..most_from.size { is_bound(table, forms, pieces[i..], most_from[i]) }

    most = bound_with(graph, forms, piece, most_from[at + 1], pieces.size - at - 1)
    proof bound_grows(table, forms, pieces[at..], most_from[at + 1], most)
    most_from[at] = most
  }

  most_from
}

// Returns a bound for a piece and some later ones, given the bound for those and their count.
fn bound_with(graph: Graph, forms: Forms, piece: Piece, later: Bound, count: Size) -> Bound
    fails UnknownPiece {
  spec table = graph.table()
  proved require can_search(graph, forms, [piece])
  claim never panics except ["deep recursion"]
  claim succeeds and every option: Piece {
    if is_option(forms, piece, option) { allows_option(table, result, later, count, option) }
  }

  proof graph.has_a_table()
  var most = Bound()
  if count > 0 and later.is_empty() { return most }

  options = options_by_strokes(graph, forms, piece)
  for index, option in options {
    invariant every each in options[..index] { allows_option(table, most, later, count, each) }

    strokes = graph.strokes_of(option.character)
    matches = graph.find([option], none)
    proof form_meaning.full_exact_answer(table, [option], matches)
    spec before = most
    for at, found in matches {
      invariant is_higher(most, before)
      invariant every each in matches[..at] {
        allows_first(most, later, count, each.character, strokes, each.remaining)
      }

      if found.remaining < count { continue }  // Each later piece takes a stroke or more.
      rest: u64 = if count == 0 { 0 } else { later.get(found.character) else continue }
      total = u64(strokes) + min(rest, u64(found.remaining))
      most[found.character] = max(most.get(found.character) else 0, total)
    }
  }

  most
}

type Hunt {
  most_from: List<Bound>,
  kept: List<List<Piece>> = [],
  fewest: Map<Char, Size> = Map(),  // the strokes that each character's best choice so far leaves

  // The starts that have been completed. They're sorted, since pieces that share forms lead to the
  // same start in many orders.
  done: Set<List<Piece>> = Set(),
}

// Keeps each choice that begins with `start` and is the best so far for some character.
// allow(deep-input): it only goes a level deeper if some character has a copy of each piece so far
fn Hunt.complete(edit self, graph: Graph, forms: Forms, pieces: [Piece], start: [Piece])
    fails UnknownPiece {
  spec table = graph.table()
  proved require can_search(graph, forms, pieces), @is_for(table, forms, pieces)
  proved require start.size <= pieces.size, is_choice(forms, pieces[..start.size], start)
  claim never panics except ["deep recursion"]
  claim terminates
  claim succeeds, @is_for(table, forms, pieces), identical(@most_from, old @most_from)
  claim is_lower(@fewest, old @fewest), is_settled(table, forms, pieces, @fewest, start)
  decreases pieces.size - start.size

  sorted = start.sorted_by(piece => (piece.character, Int(piece.position)))
  if @done.has(sorted) {
    proof order_is_ignored(table, forms, pieces, @fewest, sorted, start)
    return
  }

  proof graph.has_a_table()
  var matches = graph.find(start, none)
  proof form_meaning.full_exact_answer(table, start, matches)
  if start.size == pieces.size {
    @offer(proof_only(table), start, matches)
    prove every each in @done { is_settled(table, forms, pieces, @fewest, each) } by {
      stays_settled(table, forms, pieces, @fewest, old @fewest, each)
    }

    prove every rest: Choice {
      if rest.pieces.is_empty() { start + rest.pieces == start }
    }

    prove is_settled(table, forms, pieces, @fewest, start)
  } else {
    spec listed = matches
    options = options_by_strokes(graph, forms, pieces[start.size])
    for at, option in options {
      invariant @is_for(table, forms, pieces), identical(@most_from, old @most_from)
      invariant is_lower(@fewest, old @fewest)
      invariant every each in options[..at] {
        is_settled(table, forms, pieces, @fewest, start + [each])
      }

      invariant every found in listed {
        matches.has(found)
          or is_hopeless(@most_from[start.size], @fewest, found.character, found.remaining)
      }

      // One hopeful match is enough to go on, so the others aren't looked at again for each form.
      hopeful = matches.find_last_where(found => @could_improve(found, start.size))
      matches.truncate((hopeful else -1) + 1)
      if matches.is_empty() { break }
      spec before = @fewest
      @complete(graph, forms, pieces, start + [option])
      prove every each in options[..at] {
        is_settled(table, forms, pieces, @fewest, start + [each])
      } by {
        stays_settled(table, forms, pieces, @fewest, before, start + [each])
      }
    }

    proof settles(table, forms, pieces, @most_from[start.size], @fewest, start)
  }

  proof order_is_ignored(table, forms, pieces, @fewest, start, sorted)
  @done.add(sorted)
}

// Whether a match for the first few pieces could lead to its character's best choice so far.
fn Hunt.could_improve(self, found: Match, count: Size) -> Bool {
  require count < @most_from.size
  claim result == not is_hopeless(@most_from[count], @fewest, found.character, found.remaining)

  most = @most_from[count].get(found.character) else return false
  @is_best(found.character, found.remaining - Int(min(most, u64(found.remaining))))
}

fn Hunt.is_best(self, character: Char, remaining: Int) -> Bool {
  remaining < (@fewest.get(character) else return true)
}

fn Hunt.offer(edit self, table: ProofOnly<List<Node>>, choice: [Piece], matches: [Match]) {
  proved require every found in matches { form_meaning.finds(table, choice, found) }
  claim never panics
  claim identical(@most_from, old @most_from), identical(@done, old @done)
  claim @kept == old @kept or @kept == old @kept + [choice]
  claim is_lower(@fewest, old @fewest)
  claim every found in matches { reaches(@fewest, found.character, found.remaining) }
  claim every character: Char {
    if @fewest.get(character) is some(remaining) {
      (old @fewest).get(character) == remaining
        or (@kept.has(choice) and is_as_good(table, choice, character, remaining))
    }
  }

  var is_kept = false
  for at, found in matches {
    invariant is_lower(@fewest, old @fewest)
    invariant every each in matches[..at] { reaches(@fewest, each.character, each.remaining) }
    invariant every character: Char {
      if @fewest.get(character) is some(remaining) {
        (old @fewest).get(character) == remaining
          or (is_kept and is_as_good(table, choice, character, remaining))
      }
    }

    if not @is_best(found.character, found.remaining) { continue }
    @fewest[found.character] = found.remaining
    is_kept = true
  }

  if is_kept { @kept.push(copy choice) }
}
