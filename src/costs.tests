import ../samples/by_strokes
import ../samples/shorthand { any_form }
import ../samples/versions { Version, pack_as }

fn takes_one_pass(pieces: Str, limit: Size? = none, more: Str = "", version: Version = 2) -> Bool {
  (graph, all) = forms.load(pack_as(version, by_strokes.text(1000) + "口 3\n" + more))
  is_one_pass_quicker(graph, all, any_form(pieces), limit)
}

test "common strokes that have many choices of forms take one pass, in either version" {
  version = each(1, 2)
  expect takes_one_pass("乙乙乙", 20, version: version)
    and takes_one_pass("\u{20000}乙乙乙", 20, version: version)
  expect takes_one_pass("一丨丿", none, version: version)
}

test "a few choices are tried in turn, if each stops at a limit" {
  expect not takes_one_pass("一丨") and not takes_one_pass("一丨丿", 20)
}

test "a rare piece cuts a few choices short, but many only if it leaves too few strokes" {
  more = "甲 ⿰口⿳一丨丿"
  expect not takes_one_pass("口一丨丿", none, more) and not takes_one_pass("口乙乙乙乙", none, more)
  expect takes_one_pass("口乙乙乙", none, more)
}

test "strokes that are rare don't take one pass, however many choices they have" {
  more = "a 1\nb 1\nc ⿰ab\na = b\n"
  expect not takes_one_pass("aaaaaaaaaaaa", none, more, each(1, 2))
}
