import tinytalk { Builder, Fault, Mistake }
import tinytalk/steps { Numeric, Value, Variable, say, set }

const lowest = Int.min_value()
const highest = Int.max_value()

fn calculated(value: Value) -> Text {
  var builder = Builder.new()
  answer = builder.global("answer", lowest + 1, highest)
  builder.build(36, [set(answer, value), say("<answer>")]).start().text
}

test "a variable starts at the low end of its range, and a screen is the lines that were said" {
  var builder = Builder.new()
  age = builder.global("age", 18, 120)
  script = builder.build(36, [say("From <age>"), say(""), set(age, age.plus(3)), say("to <age>")])
  expect script.start().text == "From 18\n\nto 21"
  expect builder.build(36, []).start().text == ""
}

test "nested calculations get the right answers, and division rounds toward zero" {
  expect calculated(2.plus(3).times(10.minus(2.times(3)))) == "20"
  expect calculated(1.minus(2.minus(3.minus(4.times(5))))) == "-18"
  expect calculated((-7).divided_by(2)) == "-3" and calculated((-7).remainder(2)) == "-1"
  expect calculated(lowest.remainder(-1)) == "0"
}

test "a calculation with no answer is a fault" {
  expect calculated(
    each(highest.plus(1), lowest.minus(1), highest.times(2), lowest.divided_by(-1))
  ) fails Fault { subroutine: "main", cause: :overflow }

  expect calculated(each(1.divided_by(0), 1.remainder(0))) fails Fault {
    cause: :division_by_zero,
    ..,
  }
}

test "a variable can't be set outside its range" {
  var builder = Builder.new()
  score = builder.global("score", 1, 3)
  expect builder.build(36, [set(score, score.plus(2)), say("<score>")]).start().text == "3"
  expect builder.build(36, [set(score, score.plus(3))]).start() fails Fault {
    cause: :out_of_range("score", 4),
    ..,
  }

  expect builder.build(36, [set(score, score.minus(1))]).start() fails Fault {
    cause: :out_of_range("score", 0),
    ..,
  }

  expect builder.build(36, [set(score, each(0, 4))]) fails Mistake {
    problem: :out_of_range("score", _),
    ..,
  }
}

fn build_with(globals: [Variable]) {
  var builder = Builder.new()
  for global in globals { _ = builder.global(global.name, global.low, global.high) }
  _ = builder.build(36, [])
}

test "a bad declaration is refused" {
  age = Variable { name: "age", low: 0, high: 9 }
  expect build_with([age, age]) fails Mistake { problem: :duplicate_name("age"), .. }
  expect build_with([Variable { ..age, name: each("", "my age", "<a>") }]) fails Mistake {
    problem: :bad_name(_),
    ..,
  }

  expect build_with([Variable { ..age, low: 10 }]) fails Mistake { problem: :bad_range("age"), .. }
  expect build_with([Variable { ..age, low: lowest, high: highest }]) fails Mistake {
    problem: :bad_range("age"),
    ..,
  }
}

test "a variable that wasn't declared is refused" {
  var builder = Builder.new(), other = Builder.new()
  age = builder.global("age", 0, 9)
  stranger = other.global(each("age", "ward"), 0, 99)
  expect builder.build(36, [
    each(set(stranger, 1), set(age, stranger.plus(1)), say("<ward>")),
  ]) fails Mistake { problem: :unknown_variable(_), .. }
}

test "a variable is refused if its range differs from the declared one at only one end" {
  var builder = Builder.new()
  age = builder.global("age", 0, 9)
  stranger = each(Variable { ..age, low: 1 }, Variable { ..age, high: 8 })
  expect builder.build(36, [set(stranger, 5)]) fails Mistake {
    problem: :unknown_variable("age"),
    ..,
  }
}
