// Times replies and builds, for the demo's script and for some that are far larger.

import tinytalk { Builder, Script }
import extra/timing
import tinytalk/steps { Numeric, Step, Variable, call, choice, local, menu, pause, say, set }
import ../demo/voter_line

fn shown(variables: [Variable]) -> Step { say(variables.map(each => "<{each.name}>").join(" ")) }

// Each level holds two locals and a return point, which fills a token of about four dozen.
fn deep(levels: Size) -> Script {
  var builder = Builder.new()
  (page, mark) = (local("page", 0, 999), local("mark", 0, 99))
  var top = builder.subroutine("level_0", body: [pause("One"), pause("Two")])
  for level in 1..=levels {
    top = builder.subroutine("level_{level}", locals: [page, mark], body: [
      set(page, 987),
      set(mark, 65),
      call(top),
      call(top),
      shown([page, mark]),
    ])
  }

  builder.build(4 * levels, [call(top)])
}

// A menu of quizzes, each with its own locals and 20 questions.
fn wide(quizzes: Size) -> Script {
  var builder = Builder.new()
  totals = List.filled_by(20, number => builder.global("total_{number}", 0, 20))
  score = local("score", 0, 20)
  choices = List.filled_by(quizzes, number => {
    questions = List.filled_by(20, at => {
      menu("Question {at}", [choice("Yes", [set(score, score.plus(1))]), choice("No")])
    })

    body = questions + [set(totals[number % 20], score)]
    choice("Quiz {number}", [
      call(builder.subroutine("quiz_{number}", locals: [score], body: body)),
    ])
  })

  builder.build(36, [menu("Pick a quiz", choices), shown(totals)])
}

// The tokens and replies of one conversation, which ends when the replies run out.
fn turns(script: Script, replies: [Str]) -> timing.Inputs<(Text, Text)> {
  var found = List<(Text, Text)>(), screen = script.start()
  for reply in replies {
    token = screen.token else panic("the conversation ended early")
    found.push((token, reply))
    screen = script.resume(token, reply)
  }

  timing.inputs(found)
}

fn built(
  name: Str,
  build: fn() -> Script fails tinytalk.Mistake | tinytalk.TokenTooLong,
) -> Script {
  start = Clock.monotonic()
  script = build()
  took = Clock.monotonic() - start
  Console.print("{name}: built in {took}, with tokens of up to {script.deepest?.token_size else 0}")
  script
}

fn main() {
  demo = built("demo", () => voter_line.build(24))
  nested = built("14 calls deep", () => deep(14))
  large = built("100,000 prompts", () => wide(5000))
  _ = built("1,000 calls deep", () => deep(1000))

  demo_turns =
    turns(demo, ["1", "4", "1", "2", "1", "ok", "2", "45678901", "1", "ok", "3", "30", "1"])
  nested_turns = turns(nested, List.filled(64, "ok"))
  large_turns = turns(large, List.filled(20, "1"))
  report = timing.run((edit bench) => {
    bench.time("demo", demo_turns, ((token, reply)) => demo.resume(token, reply))
    bench.time("14 calls deep", nested_turns, ((token, reply)) => nested.resume(token, reply))
    bench.time("100,000 prompts", large_turns, ((token, reply)) => large.resume(token, reply))
  })

  Console.print(report.text())
}
