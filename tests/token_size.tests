import tinytalk { Builder, Footprint, Held, Mistake, Script, TokenTooLong }
import tinytalk/steps {
  Numeric, Step, ask, call, choice, finish, leave, local, menu, pause, say, set,
}
import ./helpers { screen_after, token_of }

// Every token has four check characters, and each other character holds six bits.
const thirty_bits = (1 << 30) - 1

// The size of each token, when every reply is 1.
fn sizes(script: Script) -> List<Int> {
  var found = List<Int>(), screen = script.start()
  while screen.token is some(token) {
    found.push(token.size)
    screen = script.resume(token, "1")
  }

  found
}

test "a variable takes room only between being set and its last use" {
  var builder = Builder.new()
  id = builder.global("id", 0, thirty_bits)
  script = builder.build(36, [ask(id, "Id?"), pause("Wait"), say("<id>"), pause("Done")])
  expect sizes(script) == [5, 10, 5]
}

test "ranges are multiplied, and not rounded up to whole bits" {
  var builder = Builder.new()
  marks = List.filled_by(15, n => builder.global("mark_{n}", 100, 102))

  // 3^15 is just under 2^24, where two bits for each would come to 30.
  script = builder.build(36, [Step.pause("")] + marks.map(mark => say("<{mark.name}>")))
  expect sizes(script) == [4 + 4]
}

test "at one prompt, a global takes room only for the callers that need it" {
  var builder = Builder.new()
  id = builder.global("id", 0, thirty_bits)
  help = builder.subroutine("help", body: [pause("Help")])
  script = builder.build(36, [call(help), say("<id>"), call(help), set(id, 1), say("<id>")])
  expect sizes(script) == [10, 5]
}

test "a prompt that can't return holds nothing of its callers'" {
  var builder = Builder.new()
  id = local("id", 0, thirty_bits)
  quit = builder.subroutine("quit", body: [
    menu("Quit?", [choice("Yes", [pause("Goodbye"), finish()]), choice("No")]),
  ])

  form = builder.subroutine("form", locals: [id], body: [call(quit), say("<id>")])
  script = builder.build(36, [call(form)])
  expect sizes(script) == [10, 5]
  expect script.inspect(token_of(screen_after(script, ["1"])))
    == Footprint { token_size: 5, question: "Goodbye", stack: ["quit"], variables: [] }
}

fn registration(token_limit: Size) -> Script {
  var builder = Builder.new()
  (age, phone) = (builder.global("age", 18, 120), builder.global("phone", 0, 999_999_999))
  (id, unused) = (local("id", 0, 9_999_999_999_999), local("unused", 0, thirty_bits))
  confirm = builder.subroutine("confirm", body: [pause("Is that right, at <age>?")])
  register = builder.subroutine("register", locals: [id, unused], body: [
    ask(unused, "Anything?"),
    ask(id, "Id?"),
    call(confirm),
    say("<id>"),
  ])

  builder.build(token_limit, [ask(phone, "Phone?"), call(register), say("<age> <phone>")])
}

test "a script is refused one character under its longest token, with its variables named" {
  deepest = Footprint {
    token_size: 18,
    question: "Is that right, at <age>?",
    stack: ["main", "register", "confirm"],
    variables: [
      Held { name: "register.id", values: 10_000_000_000_000 },
      Held { name: "phone", values: 1_000_000_000 },
      Held { name: "age", values: 103 },
    ],
  }

  expect registration(18).deepest == deepest and sizes(registration(18)).max() == 18
  expect registration(17) fails TokenTooLong { limit: 17, .. }
  _ = registration(17) catch TokenTooLong(refusal) {
    expect "{refusal}"
      == `the token limit is 17, but a token would be 18 characters at "Is that right, at <age>?" `
        + "in main > register > confirm, holding register.id (43.2 bits), phone (29.9 bits), "
        + "age (6.7 bits)"
    return
  }
}

test "return points alone can be too much, and 2^120 stacks are measured at once" {
  var builder = Builder.new()
  var top = builder.subroutine("level_0", body: [pause("Deep")])
  for level in 1..=120 {
    top = builder.subroutine("level_{level}", body: [call(top), call(top)])
  }

  expect builder.build(24, [call(top)]).start().token?.size == 24
  expect builder.build(23, [call(top)]) fails TokenTooLong {
    deepest: Footprint { token_size: 24, variables: [], .. },
    ..,
  }
}

test "a prompt that can't be reached doesn't count against the token limit" {
  var builder = Builder.new()
  id = builder.global("id", 0, thirty_bits)
  wide = [pause(""), say("<id>")]
  _ = builder.subroutine("never_called", body: wide + [each(leave(), finish())])
  quit = builder.subroutine("quit", body: [finish()])
  expect builder.build(0, [call(quit)] + wide).deepest is none
}

test "a mistake in a prompt that can't be reached is refused" {
  wrong = [pause("<nobody>")]
  var builder = Builder.new()
  expect builder.build(36, [finish()] + wrong) fails Mistake { subroutine: "main", .. }
  _ = builder.subroutine("never_called", body: wrong)
  expect builder.build(36, []) fails Mistake { subroutine: "never_called", .. }
}
