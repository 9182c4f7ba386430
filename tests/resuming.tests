import tinytalk { BadToken, Builder, Options, Screen, Script }
import tinytalk/steps { Numeric, ask, call, choice, local, menu, pause, repeat, say, set }
import ./helpers { screen_after, token_of }

fn quiz(greeting: Str = "Welcome", options: Options = Options {}, limit: Size = 36) -> Script {
  var builder = Builder.new()
  score = builder.global("score", 0, 2)
  right = local("right", 0, 1)
  question = builder.subroutine("question", parameters: [right], body: [
    menu("True?", [choice("Yes", [set(score, score.plus(right))]), choice("No")]),
  ])

  round =
    builder.subroutine("round", body: [call(question, [1.value()]), call(question, [0.value()])])
  builder.build(
    limit,
    [say(greeting), call(round), say("Half way"), call(round), say("<score>")],
    options,
  )
}

test "a conversation goes on through nested calls, each time on a newly built script" {
  var screen = quiz().start(), texts = [copy screen.text].list()
  for reply in ["1", "yes", "Yes", "2"] {
    screen = quiz().resume(token_of(screen), reply)
    texts.push(screen.text)
  }

  asked = "True?\n1. Yes\n2. No"
  expect texts == ["Welcome\n{asked}", asked, "Half way\n{asked}", asked, "2"]
  expect screen.token is none
}

test "a reply that isn't an answer gets the question again, with the same token" {
  token = token_of(quiz().start())
  expect quiz().resume(token, "3")
    == Screen { text: "Sorry, please try again.\nTrue?\n1. Yes\n2. No", token }
  expect quiz(options: Options { retry_text: "" }).resume(token, "3").text == "True?\n1. Yes\n2. No"
}

test "the last screen has no text if nothing is said after the last reply" {
  script = Builder.new().build(36, [menu("Done?", [choice("Yes", [say("Bye")]), choice("No")])])
  expect screen_after(script, ["no"]) == Screen { text: "", token: none }
}

test "conversations that are interleaved or replayed don't affect each other" {
  script = quiz()
  (keen, idle) = (screen_after(script, ["1", "2", "1"]), screen_after(script, ["2", "2", "2"]))
  for _ in 0..2 {
    expect script.resume(token_of(keen), "2").text == "2"
    expect script.resume(token_of(idle), "2").text == "0"
  }
}

test "the ends of the widest ranges survive a pause" {
  (lowest, highest) = (Int.min_value(), Int.max_value())
  var builder = Builder.new()
  (a, b) = (builder.global("a", lowest, highest - 1), builder.global("b", lowest + 1, highest))
  script = builder.build(36, [ask(a, ""), ask(b, ""), pause(""), say("<a> <b>")])
  (first, second) = (each(lowest, -1, 0, highest - 1), each(lowest + 1, -1, 0, highest))
  expect screen_after(script, ["{first}", "{second}", ""]).text == "{first} {second}"
}

test "a token is still good after the limit or the options change" (
  spare: u16,
  retry_text: Text,
  more_work: u32,
) {
  limit = (quiz().deepest?.token_size else 0) + spare
  changed = quiz(options: Options { retry_text, max_work: 14 + Int(more_work) }, limit: limit)
  var screen = quiz().start()
  expect changed.start() == screen
  for reply in ["1", "2", "1", "2"] {
    next = quiz().resume(token_of(screen), reply)
    expect changed.resume(token_of(screen), reply) == next
    screen = next
  }

  expect screen == Screen { text: "2", token: none }
}

test "a token from another version of the script is refused" {
  expect quiz("Hello").resume(token_of(quiz().start()), "1") fails BadToken {}
}

test "a token is refused by a script that differs only in a range, a number or an operator" {
  (start, top) = (Int.max_value() - 9, Int.max_value())
  scripts = [
    (top, start.plus(1)),
    (top - 1, start.plus(1)),
    (top, (start + 1).plus(1)),
    (top, start.minus(1)),
  ].map(((high, value)) => {
    var builder = Builder.new()
    count = builder.global("count", 0, high)
    builder.build(36, [pause("Go"), set(count, value)])
  })

  for other in scripts[1..] {
    expect other.resume(token_of(scripts[0].start()), "") fails BadToken {}
  }
}

test "a token is refused by a script that differs only in a name" {
  scripts = [("quiz", "mark"), ("test", "mark"), ("quiz", "score")].map(((routine, name)) => {
    var builder = Builder.new()
    mark = local(name, 0, 9)
    asking = builder.subroutine(routine, locals: [mark], body: [ask(mark, "Mark?")])
    builder.build(36, [call(asking)])
  })

  for other in scripts[1..] {
    expect other.resume(token_of(scripts[0].start()), "1") fails BadToken {}
  }
}

test "a made-up token is refused" (token: Text, reply: Text) {
  expect quiz().resume(token, reply) fails BadToken {}
}

test "a conversation can go on for ever" {
  var builder = Builder.new()
  turn = builder.global("turn", 0, 6)
  script = builder.build(36, [repeat([set(turn, turn.plus(1).remainder(7)), pause("<turn>")])])
  expect screen_after(script, List.filled(1000, "")).text == "{1001 % 7}"
}
