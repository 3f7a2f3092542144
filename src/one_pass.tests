import ../samples/shorthand { any_form, exact }
import ../samples/versions { pack_as }
import ../tests/helpers { spelled, text_of }

// ㇕ has as many strokes as 乙, and ㇆ has more.
const rows =
  "一 1,㇀ 1,乙 1,㇕ 1,㇆ 2,二 ⿱一一,冫 ⿱一㇀,刁 ⿹㇆㇀,甲 ⿰刁⿱㇕二,一 = ㇀,乙 = ㇕ ㇆,"

// Spells out the matches in the order of their characters. The test is run with each version.
fn found(pieces: [Piece]) -> Text? {
  (graph, all) = forms.load(pack_as(each(1, 2), text_of(rows)))
  spelled((try find(graph, all, pieces)).sorted_by(each => each.character))
}

test "each piece takes a separate copy of any of its forms" {
  expect found(any_form("一一")) == "二 0, 冫 0, 甲 4"
  expect found(any_form("一一一")) == "甲 3" and found(any_form("一一一一")) == ""
  expect found(any_form("二一一")) == ""
}

test "the form that leaves fewest strokes counts" {
  expect found(any_form("乙一")) == "刁 0, 甲 3"
  expect found(any_form("乙乙")) == "甲 3"
}

test "a piece may be exact, or have a position" {
  expect found(exact("一") + any_form("一")) == "二 0, 冫 0, 甲 4"
  expect found(exact("一一")) == "二 0, 甲 4"
  expect found(any_form("乙", :right)) == "甲 5"
}

test "one pass gives up if there are too many choices" {
  expect found(any_form("乙".repeat(12))) == "" and found(any_form("乙".repeat(13))) is none
}
