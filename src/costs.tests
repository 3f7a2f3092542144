import ../hanparts
import ../samples/by_strokes
import ../samples/shorthand { any_form }

fn takes_one_pass(pieces: Str, limit: Size? = none, more: Str = "") -> Bool {
  (graph, all) = forms.load(hanparts.pack(by_strokes.text(1000) + "口 3\n" + more))
  is_one_pass_quicker(graph, all, any_form(pieces), limit)
}

test "common strokes that have many choices of forms take one pass, in either version" {
  large = each("", "龘 256")
  expect takes_one_pass("乙乙乙", 20, large) and takes_one_pass("\u{20000}乙乙乙", 20, large)
  expect takes_one_pass("一丨丿", none, large)
}

test "a few choices are tried in turn, if each stops at a limit" {
  expect not takes_one_pass("一丨") and not takes_one_pass("一丨丿", 20)
}

test "a rare piece cuts a few choices short, but many only if it leaves too few strokes" {
  more = "甲 ⿰口⿳一丨丿"
  expect not takes_one_pass("口一丨丿", none, more) and not takes_one_pass("口乙乙乙乙", none, more)
  expect takes_one_pass("口乙乙乙", none, more)
}

test "strokes that are rare don't take one pass, however many choices they have" {
  more = "a 1\nb 1\nc ⿰ab\na = b\n" + each("", "龘 256")
  expect not takes_one_pass("aaaaaaaaaaaa", none, more)
}
