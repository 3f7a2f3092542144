import system { FakeEnv, FakeLog, FakeStdout }

// Returns the exit code and what was printed.
fn look_up(take arguments: List<Text>) -> (u8, Text) {
  var stdout = FakeStdout.new()
  code = with Console = edit stdout, Log = FakeLog.new(), Env = FakeEnv { arguments } { main() }
  (code, stdout.out.utf8_lossy())
}

test "matches are printed with their remaining strokes" {
  expect look_up(["left:氵", "木木"]) == (0, "淋  0 strokes left\n")
  expect look_up(["top_left:木", "心"]) == (0, "想  5 strokes left\n")
  expect look_up(["心氵"]) == (0, "No character has those pieces.\n")
}

test "a match says if it needed another form" {
  expect look_up(["left:水", "木木"]) == (0, "淋  0 strokes left, in another form\n")
  expect look_up(["言", "火"]) == (0, "谈  4 strokes left, in another form\n")
  expect look_up(["outer:口", "木"]) == (0, "困  0 strokes left, in another form\n")
  expect look_up(["人门"]) == (0, "闪  0 strokes left\n们  0 strokes left, in another form\n")
}

test "an argument that begins with = makes its own pieces exact" {
  expect look_up(["=outer:口", "木"]) == (0, "No character has those pieces.\n")
  expect look_up(["=门人"]) == (0, "闪  0 strokes left\n")
  expect look_up(["=火", "言"]) == (0, "谈  4 strokes left, in another form\n")
}

test "a bad request prints no matches" {
  expect look_up([]) == (2, "")
    and look_up(["under:木"]) == (2, "")
    and look_up(["top:"]) == (2, "")
  expect look_up(["="]) == (2, "") and look_up(["=top:"]) == (2, "")
  expect look_up(["龍"]) == (1, "")
}
