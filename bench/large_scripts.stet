// Scripts of any depth or width, for the benchmark and the tests.

import tinytalk { Builder, Options, Script }
import tinytalk/steps {
  Choice, Numeric, Step, Variable, call, choice, exit_loop, finish, local, menu, pause, repeat, say,
  set,
}

pub fn say_values(variables: [Variable]) -> Step {
  say(variables.map(each => "<{each.name}>").join(" "))
}

// Each level holds two locals and a return point, which come to about three characters.
pub fn deep(levels: Size) -> Script {
  var builder = Builder.new()
  (page, mark) = (local("page", 0, 999), local("mark", 0, 99))
  var top = builder.subroutine("level_0", body: [pause("One"), pause("Two")])
  for level in 1..=levels {
    top = builder.subroutine("level_{level}", locals: [page, mark], body: [
      set(page, 987),
      set(mark, 65),
      call(top),
      call(top),
      say_values([page, mark]),
    ])
  }

  builder.build(4 * levels, [call(top)])
}

// A menu of quizzes, each with its own locals and 20 questions.
pub fn wide(quizzes: Size, options: Options = Options {}) -> Script {
  var builder = Builder.new()
  totals = List.filled_by(20, number => builder.global("total_{number}", 0, 20))
  score = local("score", 0, 20)
  choices = List.filled_by(quizzes, number => {
    questions = List.filled_by(20, at => {
      menu("Question {at}", [choice("Yes", [set(score, score.plus(1))]), choice("No")])
    })

    body = questions + [set(totals[number % 20], score)]
    choice("Quiz {number}", [
      call(builder.subroutine("quiz_{number}", locals: [score], body: body)),
    ])
  })

  builder.build(36, [menu("Pick a quiz", choices), say_values(totals)], options)
}

// One menu, which is split into pages of 160 characters. Each ward says its own number.
pub fn wards(count: Size, extra: [Choice] = []) -> Script {
  choices = List.filled_by(count, at => choice("Ward {at + 1}", [say("{at + 1}")])) + extra
  Builder.new().build(36, [menu("Ward?", choices)], Options { screen_limit: 160 })
}

// Each question calls the next, and only its "Yes" reads its global afterward. So every set of
// answers needs different globals, and each question doubles the search for the longest token.
pub fn form(questions: Size, token_limit: Size = 36, options: Options = Options {}) -> Script {
  var builder = Builder.new()
  answers = List.filled_by(questions, at => builder.global("a{at + 1}", 0, 1))
  var next =
    builder.subroutine("summary", body: [pause("Ready?"), say_values(answers), pause("Done")])
  for at, answer in reverse answers {
    next = builder.subroutine("question_{at + 1}", body: [
      menu("Question {at + 1}", [
        choice("Yes", [set(answer, 1), call(next), say_values([answer])]),
        choice("No", [set(answer, 0), call(next)]),
      ]),
    ])
  }

  builder.build(token_limit, [call(next)], options)
}

// Each question is a loop around all the later ones, and its "Back" goes to the one before.
pub fn form_with_back(questions: Size, options: Options = Options {}) -> Script {
  var builder = Builder.new()
  answers = List.filled_by(questions, at => builder.global("a{at + 1}", 0, 1))
  var next = finish()
  for answer in reverse answers {
    next = repeat([
      menu("Now <{answer.name}>", [
        choice("Yes", [set(answer, 1)]),
        choice("No", [set(answer, 0)]),
        choice("Back", [exit_loop()]),
      ]),
      next,
    ])
  }

  builder.build(36, [next], options)
}
