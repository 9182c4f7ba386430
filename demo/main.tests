import system { FakeEnv, FakeLog, FakeStdout }

data Run { code: u8, printed: Text }

fn run(arguments: [Text]) -> Run {
  var stdout = FakeStdout.new()
  code = with Console = edit stdout, Log = FakeLog.new(), Env = FakeEnv { arguments } { main() }
  Run { code, printed: stdout.out.utf8_lossy() }
}

// What the last reply gets, when each is given to a fresh run with the token that the last printed.
fn printed_after(replies: [Text]) -> Text {
  var printed = run([]).printed
  for reply in replies {
    token = printed.lines().filter_map(line => line.strip_prefix("token: "))[0]
    printed = run([token, reply]).printed
  }

  printed
}

test "a hint costs a point, and the best score is kept" {
  first = ["quiz", "hint", "1", "2", "1"].map(reply => Text(reply))
  expect printed_after(first).contains("You scored 3 of 6.")
  expect printed_after(first + ["ok", "1", "2", "1", "1", "ok", "4"])
    == "Your best score was 3.\nSee you at the polls!\n"
}

test "a card's number can be corrected" {
  expect printed_after(["2", "123", "45678901", "no", "35678901", "yes"])
    .starts_with("Ward 35 votes at Mill Lane School")
}

test "a voter has to be 18" {
  expect printed_after(["3", "17"]).starts_with("Not yet. Years to go: 1.")
  expect printed_after(["3", "18", "1"]).starts_with("You can vote!")
}

// If these change while the script hasn't, an upgrade would end every conversation in progress.
test "tokens stay the same from one build to the next" {
  expect run([]).printed.contains("token: DAXhK\n")
  expect run(["DAXhK", "quiz"]).printed.contains("token: 8B0ATP\n")
  expect run(["JA1teF", "45678901"]).printed.contains("token: BlRf8tAwItC\n")
}

test "a conversation in progress takes closing marks" {
  printed = run(["DAXhK", each("quiz", "Quiz.", "1)")]).printed
  expect printed.contains("Who may see how you voted?") and printed.contains("token: 8B0ATP\n")
}

test "a bad token or command line is an error" {
  expect run(["DAXhL", "1"]) == Run { code: 1, printed: "" }
  expect run(["DAXhK"]) == Run { code: 2, printed: "" }
}
