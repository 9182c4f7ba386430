// Builds scripts whose longest token is very hard to find. At the default options, `build` has to
// give up within 10 seconds and 1 GB.

import random { Rng }
import tasks
import tinytalk { Builder, Mistake, Options, Script, TokenTooLong, TooHardToMeasure }
import tinytalk/steps { ask, call, choice, exit_loop, finish, local, menu, pause, repeat, say }
import ../bench/large_scripts { form, form_with_back, say_values }

const limits = tasks.Limits { cpu: :total(10s), memory: 1_000_000_000 }

data WrongSubroutine { subroutine: Text }

// A form, with each of the things that can make one step of measuring it take more.
data Shape {
  questions: Size = 40,
  answers: Size = 2,
  high: Int = 1,
  calls_before_form: Size = 0,
  locals_before_form: Size = 0,
  globals_always_needed: Size = 0,
  globals_never_used: Size = 0,
  pauses_in_summary: Size = 1,
  screen_limit: Size? = none,
}

const extremes = [
  Shape { questions: 1000 },
  Shape { questions: 15_000 },
  Shape { questions: 100_000 },
  Shape { answers: 1000 },
  Shape { questions: 5000, high: Int.max_value() },
  Shape { calls_before_form: 20_000 },
  Shape { locals_before_form: 20_000, high: Int.max_value() },
  Shape { globals_always_needed: 20_000 },
  Shape { globals_never_used: 100_000 },
  Shape { pauses_in_summary: 100_000 },
  Shape { pauses_in_summary: 100_000, globals_always_needed: 10_000 },
  Shape { questions: 100_000, screen_limit: 70 },
  Shape { answers: 1000, screen_limit: 70 },
  Shape { globals_always_needed: 20_000, screen_limit: 70 },
  Shape { pauses_in_summary: 100_000, globals_always_needed: 10_000, screen_limit: 70 },
]

fn random_shape(edit rng: Rng) -> Shape {
  Shape {
    questions: 24 + rng.below(1 << rng.below(13)),
    answers: 2 + rng.below(4),
    high: 1 << rng.below(63),
    calls_before_form: rng.below(1 << rng.below(13)),
    locals_before_form: rng.below(1 << rng.below(13)),
    globals_always_needed: rng.below(1 << rng.below(13)),
    globals_never_used: rng.below(1 << rng.below(13)),
    pauses_in_summary: 1 + rng.below(1 << rng.below(13)),
  }
}

fn Shape.build(self) -> Script {
  var builder = Builder.new()
  for at in 0..@globals_never_used { _ = builder.global("unused_{at}", 0, @high) }
  needed = List.filled_by(@globals_always_needed, at => builder.global("needed_{at}", 0, @high))
  answers = List.filled_by(@questions, at => builder.global("answer_{at}", 0, @high))
  pauses = List.filled(@pauses_in_summary, pause("Ready?"))
  var next =
    builder.subroutine("summary", body: pauses + [say_values(needed + answers), pause("Done")])
  for at, answer in answers {
    choices = [choice("Yes", [call(next), say_values([answer])])]
      + List.filled_by(@answers - 1, other => choice("No {other}", [call(next)]))
    next = builder.subroutine("question_{at}", body: [ask(answer, "How many?"), menu("", choices)])
  }

  for at in 0..@calls_before_form { next = builder.subroutine("caller_{at}", body: [call(next)]) }
  locals = List.filled_by(@locals_before_form, at => local("local_{at}", 0, @high))
  first = builder.subroutine("first", locals: locals, body: [call(next), say_values(locals)])
  builder.build(36, [call(first)], Options { screen_limit: @screen_limit })
}

// Nested loops, with each of the things that can make one pass over them take more. The choices,
// lines and mentions of a variable are in the innermost loop.
data Nest {
  loops: Size = 3000,
  globals: Size = 2,
  choices: Size = 1,
  lines: Size = 0,
  mentions: Size = 0,
  screen_limit: Size? = none,
}

const extreme_nests = [
  Nest { loops: 20_000 },
  Nest { globals: 100_000 },
  Nest { lines: 300_000 },
  Nest { loops: 1000, globals: 640, choices: 1_000_000 },
  Nest { mentions: 3_000_000 },
  Nest { loops: 20_000, screen_limit: 70 },
  Nest { choices: 300_000, screen_limit: 70 },
]

fn random_nest(edit rng: Rng) -> Nest {
  Nest {
    loops: 3000 + rng.below(1 << rng.below(15)),
    globals: 2 + rng.below(1 << rng.below(17)),
    choices: 1 + rng.below(1 << rng.below(18)),
    lines: rng.below(1 << rng.below(18)),
    mentions: rng.below(1 << rng.below(21)),
  }
}

// Only the outermost loop reads every global, and the others get there by going back.
fn Nest.build(self) -> Script {
  var builder = Builder.new()
  globals = List.filled_by(@globals, at => builder.global("g{at}", 0, 1))
  var body = List.filled(@lines, say("Hi"))
  body.push(say("<g0> ".repeat(@mentions)))
  body.push(menu("Ward?", List.filled_by(@choices, at => choice("W{at}"))))
  body.push(finish())
  for _ in 1..@loops {
    body.insert(0, menu("Go on?", [choice("Yes"), choice("Back", [exit_loop()])]))
    body = [repeat(body)]
  }

  body.insert(0, say_values(globals))
  nest = builder.subroutine("nest", body: [repeat(body)])
  builder.build(36, [call(nest)], Options { screen_limit: @screen_limit })
}

// Returns the subroutine that's named when the script is given up.
fn given_up_in(
  build: concurrent fn() -> Script fails Mistake | TokenTooLong | TooHardToMeasure,
) -> Text {
  _ = tasks.isolated(limits: limits, () => build().token_limit) catch TooHardToMeasure(failure) {
    return failure.subroutine
  }

  panic("it was measured, so this test needs a harder script")
}

fn main() {
  for questions in [24, 40, 19_000] {
    subroutine = given_up_in(() => form(questions))
    if not subroutine.starts_with("question_") { fail WrongSubroutine { subroutine } }
  }

  for questions in [6000, 10_000] {
    subroutine = given_up_in(() => form_with_back(questions))
    if subroutine != "main" { fail WrongSubroutine { subroutine } }
  }

  var rng = random.new(1)
  for shape in extremes.list() + List.filled_by(10, _ => random_shape(edit rng)) {
    Log.line("building {shape}")
    _ = given_up_in(() => shape.build())
  }

  for nest in extreme_nests.list() + List.filled_by(5, _ => random_nest(edit rng)) {
    Log.line("building {nest}")
    subroutine = given_up_in(() => nest.build())
    if subroutine != "nest" { fail WrongSubroutine { subroutine } }
  }
}
