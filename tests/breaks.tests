// Where screens break, when there's a screen limit.

import tinytalk { BadToken, Builder, Fault, Held, Mistake, Options, Script, TokenTooLong }
import tinytalk/steps { Numeric, Step, ask, call, local, pause, repeat, say, set }
import ./helpers { answer, slashed, token_of }

const fee = local("fee", 0, 1000)

fn script_with_fee(screen_limit: Size, main: [Step], options: Options = Options {}) -> Script {
  var builder = Builder.new()
  _ = builder.global(fee.name, fee.low, fee.high)
  builder.build(36, main, Options { ..options, screen_limit })
}

// Every screen to the end of the conversation, when each reply is 18.
fn screens(script: Script) -> List<Text> {
  var screen = script.start(), texts = List<Text>()
  loop {
    texts.push(slashed(screen))
    screen = script.resume(screen.token else return texts, "18")
  }
}

fn opening_hours(screen_limit: Size) -> Script {
  var builder = Builder.new()
  age = builder.global("age", 1, 120)
  lines = [say("Polls open at 7am."), say("They close at 8pm."), say("Bring your card.")]
  builder.build(36, lines + [ask(age, "Your age?")], Options { screen_limit })
}

test "a line joins the screen if the More line still fits, and the reply answers nothing" {
  expect screens(opening_hours(45))
    == ["Polls open at 7am./They close at 8pm./0. More", "Bring your card./Your age?", ""]
  expect screens(opening_hours(44)) == [
    "Polls open at 7am./0. More",
    "They close at 8pm./Bring your card./0. More",
    "Your age?",
    "",
  ]
}

test "any reply goes on from a break" (reply: Text) {
  script = opening_hours(45)
  expect script.resume(token_of(script.start()), reply).text == "Bring your card.\nYour age?"
}

test "a question has to fit with the retry line, and a pause only alone" {
  expect opening_hours(33) fails Mistake {
    subroutine: "main",
    problem: :prompt_too_long("Your age?"),
  }

  _ = opening_hours(34)
  _ = script_with_fee(4, [ask(fee, "Fee?")], Options { retry_text: "" })
  expect screens(script_with_fee(3, [pause("Bye")])) == ["Bye", ""]
  expect script_with_fee(2, [pause("Bye")]) fails Mistake { problem: :prompt_too_long("Bye"), .. }
}

test "a prompt joins the screen with no room for the More line" {
  main = [say("Hi"), pause("Send anything")]
  expect screens(script_with_fee(16, main)) == ["Hi/Send anything", ""]
  expect screens(script_with_fee(15, main)) == ["Hi/0. More", "Send anything", ""]
}

test "an empty line takes room, and an empty question doesn't" {
  expect screens(script_with_fee(9, List.filled(3, say("")) + [pause("Bye")]))
    == ["//0. More", "/Bye", ""]
  expect screens(script_with_fee(each(0, Size.largest()), [pause("")])) == ["", ""]
}

test "a variable counts as its widest value, and some characters count as two" {
  expect screens(script_with_fee(19, [say("Fee:"), say("€<fee>")])) == ["Fee:/€0"]
  expect screens(script_with_fee(18, [say("Fee:"), say("€<fee>")])) == ["Fee:/0. More", "€0"]
  expect screens(script_with_fee(18, [say("€<fee>"), say("Fee:")])) == ["€0/0. More", "Fee:"]
  expect screens(script_with_fee(13, [say("Да"), say("🗳")])) == ["Да/🗳"]
  expect screens(script_with_fee(12, [say("Да"), say("🗳")])) == ["Да/0. More", "🗳"]
}

test "the More label is shown as it's written" {
  options = Options { more_label: "<fee> <<€" }
  expect screens(script_with_fee(16, [say("a"), say("b")], options)) == ["a/0. <fee> <<€", "b"]
  expect screens(script_with_fee(17, [say("a"), say("b")], options)) == ["a/b"]
}

test "no later step runs until the reply to a break" {
  script = script_with_fee(9, [say("a"), say("b"), set(fee, fee.minus(1))])
  expect script.resume(token_of(script.start()), "0") fails Fault { cause: :out_of_range(_, _), .. }
}

test "a break takes no work, and the work starts afresh after it" {
  expect screens(script_with_fee(160, [say("a"), pause("b")], Options { max_work: 2 }))
    == ["a/b", ""]
  endless = script_with_fee(9, [repeat([say("a")])], Options { max_work: 3 })
  expect endless.resume(token_of(endless.start()), "0") == endless.start()
}

test "text that's too long is cut at the last space or line break that lets it fit" {
  expect screens(script_with_fee(30, [
    say("You may vote if you are in the line when the polls close."),
  ])) == ["You may vote if you/0. More", "are in the line when/0. More", "the polls close."]
  expect screens(script_with_fee(13, [say("a b\ncd\nef g")]))
    == ["a b/0. More", "cd/ef/0. More", "g"]
  expect screens(script_with_fee(13, [say("abcd   e")])) == ["abcd /0. More", " e"]
  expect screens(script_with_fee(13, [say(" abcde ")])) == ["/0. More", "abcde/0. More", ""]
}

test "even a conversation's last line needs room for the More line" {
  expect screens(script_with_fee(160, [say("vote ".repeat(30) + "today")]))
    == ["vote ".repeat(29) + "vote/0. More", "today"]
}

test "each piece of a cut text is a line, and text that fits is one line" {
  expect screens(script_with_fee(13, [say("a"), say("b ccc d"), say("e")]))
    == ["a/0. More", "b ccc/0. More", "d/e"]
  expect screens(script_with_fee(13, [say("a"), say("b cccc")])) == ["a/b/0. More", "cccc"]
  expect screens(script_with_fee(13, [say("a"), say("b\nccc")])) == ["a/0. More", "b/ccc"]
}

test "a break inside a text names the piece that's waiting, and holds what's left to show" {
  script = script_with_fee(14, [say("Fee: <<<fee>> today")])
  expect screens(script) == ["Fee:/0. More", "<0>/0. More", "today"]
  first = token_of(script.start())
  expect script.inspect(first).question == "<<<fee>>"
  expect script.inspect(first).variables == [Held { name: "fee", values: 1001 }]
  expect script.inspect(token_of(script.resume(first, "0"))).variables.is_empty()
}

test "a word that can't fit is a mistake, even in a subroutine that nothing calls" {
  _ = script_with_fee(30, [say("x".repeat(22))])
  text = each("x".repeat(23), "a {"x".repeat(23)} b", "{"x".repeat(19)}<fee>", "x\t".repeat(12))
  var builder = Builder.new()
  _ = builder.subroutine("unused", locals: [fee], body: [say(text)])
  _ = builder.build(36, [], Options { screen_limit: 30 }) catch Mistake(mistake) {
    expect mistake == Mistake { subroutine: "unused", problem: :text_too_long(text) }
    return
  }

  panic("it was built")
}

fn card_check(token_limit: Size, options: Options = Options { screen_limit: 40 }) -> Script {
  var builder = Builder.new()
  card = builder.global("card", 0, 99_999_999)
  lines = [say("Thank you for asking."), say("Card <card> is valid."), say("Vote on 9 August.")]
  builder.build(token_limit, [ask(card, "Card?")] + lines + [pause("Bye")], options)
}

test "a token at a break holds just the variables that lines not yet shown can read" {
  script = card_check(36)
  first = script.resume(token_of(script.start()), "12345678")
  expect first.text == "Thank you for asking.\n0. More"
  expect script.inspect(token_of(first)).question == "Card <card> is valid."
  expect script.inspect(token_of(first)).variables == [Held { name: "card", values: 100_000_000 }]

  second = script.resume(token_of(first), "0")
  expect second.text == "Card 12345678 is valid.\n0. More"
  expect script.inspect(token_of(second)).question == "Vote on 9 August."
  expect script.inspect(token_of(second)).variables.is_empty()
  expect script.resume(token_of(second), "0").text == "Vote on 9 August.\nBye"
}

test "a break before a pause holds the pause's variables, and the calls that led to it" {
  var builder = Builder.new()
  show = builder.subroutine("show", parameters: [fee], body: [say("Fee:"), pause("Pay <fee>")])
  script = builder.build(36, [call(show, [7.value()]), say("Paid")], Options { screen_limit: 12 })
  expect screens(script) == ["Fee:/0. More", "Pay 7", "Paid"]
  expect "{script.inspect(token_of(script.start()))}"
    == `7 characters at "Pay <fee>" in main > show, holding show.fee (10.0 bits)`
}

test "a break counts against the token limit" {
  _ = card_check(5, Options {})
  _ = card_check(8) catch TokenTooLong(refusal) {
    expect refusal.deepest.variables.map(held => held.name) == ["card"]
    expect refusal.deepest.question == "Card <card> is valid."
    return
  }

  panic("it was built")
}

fn short_card_check(token_limit: Size, screen_limit: Size?) -> Script {
  var builder = Builder.new()
  card = builder.global("card", 0, 99_999_999)
  builder.build(token_limit, [ask(card, "Card?"), say("<card> is valid")], Options { screen_limit })
}

test "a break counts against the token limit even if it never happens" {
  _ = short_card_check(4, none)
  expect answer(short_card_check(9, 160), "12345678") == "12345678 is valid"
  _ = short_card_check(8, 160) catch TokenTooLong(refusal) {
    expect refusal.deepest.token_size == 9 and refusal.deepest.question == "<card> is valid"
    expect refusal.deepest.variables.map(held => held.name) == ["card"]
    return
  }

  panic("it was built")
}

test "the screen limit, the More label and the retry line are part of the script" {
  (script, options) = (card_check(36), Options { screen_limit: 40 })
  start = token_of(script.start())
  token = each(start, token_of(script.resume(start, "12345678")))
  same = card_check(20, Options { ..options, max_work: 999, max_build_work: 99_999 })
  expect same.resume(token, "0") == script.resume(token, "0")

  changed = each(
    Options {},
    Options { screen_limit: 41 },
    Options { ..options, more_label: "Next" },
    Options { ..options, retry_text: "Sorry, please try again!" },
  )
  expect card_check(36, changed).resume(token, "0") fails BadToken {}
}

test "with no screen limit, the More label changes nothing" {
  expect card_check(36, Options { more_label: "Next" }).start()
    == card_check(36, Options {}).start()
}
