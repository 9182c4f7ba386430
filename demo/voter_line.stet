// A voter education line for a made-up town, with a quiz and some information menus.

import tinytalk { Builder, Script }
import tinytalk/steps {
  Numeric, Step, Subroutine, Variable, any_of, ask, call, choice, exit_loop, finish, leave, local,
  menu, pause, repeat, say, set, when,
}

data Question { text: Text, answers: List<Text>, right: Size, hint: Text }

const questions: List<Question> = [
  Question {
    text: "Who may see how you voted?",
    answers: ["Nobody", "My employer", "The clerk"],
    right: 0,
    hint: "The booth has a curtain for a reason.",
  },
  Question {
    text: "You're in line when the polls close. What now?",
    answers: ["Go home", "Stay and vote"],
    right: 1,
    hint: "What counts is when you arrived.",
  },
  Question {
    text: "You marked the wrong box. What now?",
    answers: ["Cross it out", "Mark two", "Ask for a new ballot"],
    right: 2,
    hint: "The clerk has spares.",
  },
]

pub fn build(token_limit: Size) -> Script {
  var builder = Builder.new()
  best = builder.global("best", 0, 2 * questions.size)
  quiz = add_quiz(edit builder, best)
  station = add_station_finder(edit builder)
  eligibility = add_eligibility_check(edit builder)
  builder.build(token_limit, [
    say("Riverside Votes"),
    repeat([
      menu("What would you like?", [
        choice("Quiz", [call(quiz)]),
        choice("Where do I vote", [call(station)]),
        choice("Can I vote", [call(eligibility)]),
        choice("Quit", [
          when(best.is_above(0), [say("Your best score was <best>.")]),
          say("See you at the polls!"),
          finish(),
        ]),
      ]),
    ]),
  ])
}

fn add_quiz(edit builder: Builder, best: Variable) -> Subroutine {
  score = local("score", 0, best.high)
  var body = [say("A right answer is worth 2 points, or 1 after a hint.")].list()
  worth = local("worth", 1, 2)
  for question in questions { body.append(ask_question(question, score, worth)) }
  builder.subroutine(
    "quiz",
    locals: [score, worth],
    body: body + [
      when(score.is_above(best), [set(best, score)]),
      pause("You scored <score> of {best.high}. Send anything for the menu."),
    ],
  )
}

// Steps are plain data, so an ordinary function can make them from a table.
fn ask_question(question: Question, score: Variable, worth: Variable) -> List<Step> {
  right = [say("Right!"), set(score, score.plus(worth)), exit_loop()]
  wrong = [say("No, it's: {question.answers[question.right]}."), exit_loop()]
  var choices = List.filled_by(question.answers.size, at => {
    choice(question.answers[at], if at == question.right { right } else { wrong })
  })

  choices.push(choice("Hint", [say(question.hint), set(worth, 1)]))
  [set(worth, 2), repeat([menu(question.text, choices)])]
}

fn add_station_finder(edit builder: Builder) -> Subroutine {
  (shown, is_right) = (local("number", 0, 99_999_999), builder.global("is_right", 0, 1))
  confirm = builder.subroutine("confirm", parameters: [shown], body: [
    menu("Is <number> right?", [
      choice("Yes", [set(is_right, 1)]),
      choice("No", [set(is_right, 0)]),
    ]),
  ])

  (card, ward) = (local("card", 10_000_000, 99_999_999), local("ward", 10, 99))
  builder.subroutine("station", locals: [card, ward], body: [
    repeat([
      ask(card, "Send the 8 digits on your voter card."),
      set(ward, card.divided_by(1_000_000)),
      call(confirm, [card.value()]),
      when(is_right.equals(1), [exit_loop()]),
    ]),
    when(
      any_of([ward.is_below(40), ward.equals(77)]),
      [say("Ward <ward> votes at Mill Lane School, from 7am to 8pm.")],
      otherwise: [say("Ward <ward> votes at the Market Hall, from 7am to 8pm.")],
    ),
    pause("Send anything for the menu."),
  ])
}

fn add_eligibility_check(edit builder: Builder) -> Subroutine {
  (age, wait) = (local("age", 1, 120), local("wait", 1, 17))
  builder.subroutine("eligibility", locals: [age, wait], body: [
    ask(age, "How old will you be on election day?"),
    when(age.is_below(18), [
      set(wait, 18.minus(age)),
      say("Not yet. Years to go: <wait>."),
      leave(),
    ]),
    menu("Do you live in Riverside?", [
      choice("Yes", [say("You can vote! Register at the town hall.")]),
      choice("No", [say("Ask the election office where you live.")]),
    ]),
  ])
}
