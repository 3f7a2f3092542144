import ../hanparts
import ../samples/shorthand { any_form, exact }

const rows = "一 1\n㇀ 1\n丨 1\n亅 1\n乙 1\n㇕ 1\n㇆ 2\n一 = ㇀\n丨 = 亅\n乙 = ㇕ ㇆ 亅"

fn choices_for(pieces: [Piece], most: u16 = 9) -> List<Text>? {
  (graph, all) = forms.load(hanparts.pack(rows))
  listed = try StandIns(graph, all, pieces).choices(all, pieces, most)
  listed.map(choice => choice.map(piece => "{piece.character}").join("")).sorted()
}

test "strokes and their forms come down to one choice" {
  expect choices_for(any_form("一丨一丨")) == ["一丨一丨"]
}

test "a form stays apart if it has other strokes" {
  expect choices_for(any_form("乙")) == ["㇆", "乙"]
}

test "a form stays apart if another piece may be found as it or as its piece, but not both" {
  expect choices_for(exact("一") + any_form("一")) == ["一㇀", "一一"]
  expect choices_for(any_form("丨乙")) == ["丨㇆", "丨乙", "丨亅", "亅㇆", "亅乙", "亅亅"]
}

test "too many choices aren't listed" {
  expect choices_for(any_form("乙乙乙"), 8)?.size == 8
    and choices_for(any_form("乙乙乙"), 7) is none
}
