// A choice is a request with each piece put in one of its forms, or left as it is. This works out
// which choices a search has to try.

import ./forms { Forms }
import ./search { Piece }

pub fn all(forms: Forms, pieces: [Piece]) -> List<List<Piece>> {
  var choices: List<List<Piece>> = [copy pieces]
  for at, piece in pieces {
    count = choices.size
    for form in forms.allowed_for(piece) {
      for earlier in 0..count {
        var choice = copy choices[earlier]
        choice[at].character = form
        choices.push(choice)
      }
    }
  }

  choices
}
