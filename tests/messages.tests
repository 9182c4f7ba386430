import tinytalk { BadToken, Builder, Options, TooHardToMeasure }
import tinytalk/steps { Numeric, Step, choice, exit_loop, menu, pause, say, set }

// What a log would show for the failure of this script.
fn message(token_limit: Size, main: [Step], options: Options = Options {}) -> Text {
  var builder = Builder.new()
  _ = builder.global("score", 0, 3)
  _ = builder.build(token_limit, main, options).start() catch failure { return "{failure}" }
  "no failure"
}

test "a failure says what's wrong, and where" {
  score = steps.local("score", 0, 3)
  expect message(36, [say("<scor>")])
    == "in main, scor isn't declared here, or is declared with another range"

  expect message(36, [menu("How many?", [choice("0"), choice("1")])])
    == `in main, the menu "How many?" has the label "1", which is another choice's number`

  expect message(36, [menu("Pick", [choice("Vote?"), choice("Vote")])])
    == `in main, the menu "Pick" has the label "Vote" for choice 2, `
      + "which reads the same as that of choice 1"

  expect message(36, [exit_loop()]) == "in main, there's an exit_loop that isn't inside a loop"
  expect message(36, [set(score, score.minus(1))]) == "in main, score can't hold -1"
  expect message(3, [pause("Hi")])
    == `the token limit is 3, but a token would be 4 characters at "Hi" in main, holding no variables`

  expect "{TooHardToMeasure { max_build_work: 10, subroutine: "quiz" }}"
    == "the script is too hard to measure within max_build_work, which is 10, "
      + "and the most work went to quiz"
}

test "a mistake about the screen limit says what's wrong, and where" {
  options = Options { screen_limit: 20, retry_text: "" }
  expect message(36, [say("Go to Uasin-Gishu-East")], options)
    == `in main, the text "Go to Uasin-Gishu-East" can't be cut to fit the screen limit`

  expect message(36, [pause("Send anything to go on")], options)
    == `in main, the prompt "Send anything to go on" can't fit the screen limit`

  expect message(36, [menu("Ward?", [choice("Mombasa"), choice("Lamu")])], options)
    == `in main, the menu "Ward?" has the choice "Mombasa", which fits on no page`

  expect message(36, [menu("Ward?", [choice("0"), choice("Mombasa")])], options)
    == `in main, the menu "Ward?" has the label "0", which would turn its page`
}

test "a subroutine needs a plain name" {
  var builder = Builder.new()
  _ = builder.subroutine("my quiz", body: [])
  expect builder.build(36, []) fails tinytalk.Mistake { problem: :bad_name("my quiz"), .. }
}

expect Builder.new().build(36, [pause("Hi")]).inspect("AAAA") fails BadToken {}
