import tinytalk { Builder, Fault, Mistake }
import tinytalk/steps { Numeric, Subroutine, call, finish, leave, local, repeat, say, set }

test "parameters are copies, locals start afresh, and globals are shared" {
  var builder = Builder.new()
  total = builder.global("total", 0, 99)
  (amount, visits) = (local("amount", 0, 9), local("visits", 1, 9))
  add = builder.subroutine("add", parameters: [amount], locals: [visits], body: [
    set(total, total.plus(amount)),
    say("add <amount> on visit <visits>"),
    set(amount, 0),
    set(visits, visits.plus(1)),
  ])

  twice = builder.subroutine("twice", parameters: [amount], body: [
    call(add, [amount.value()]),
    call(add, [amount.plus(1)]),
  ])

  expect builder.build(36, [call(twice, [4.value()]), say("<total>")]).start().text
    == "add 4 on visit 1\nadd 5 on visit 1\n9"
}

test "leave ends one call, and finish ends them all" {
  var builder = Builder.new()
  early = builder.subroutine("early", body: [repeat([say("a"), leave()]), say("never")])
  quit = builder.subroutine("quit", body: [call(early), say("b"), finish()])
  expect builder.build(36, [call(quit), say("never")]).start().text == "a\nb"
  expect builder.build(36, [call(early), leave(), say("never")]).start().text == "a"
}

test "a fault names the subroutine that it's in" {
  var builder = Builder.new()
  count = local("count", 0, 3)
  inner = builder.subroutine("inner", parameters: [count], body: [set(count, count.plus(1))])
  outer = builder.subroutine("outer", parameters: [count], body: [call(inner, [count.times(3)])])
  expect builder.build(36, [call(outer, [1.value()])]).start() fails Fault {
    subroutine: "inner",
    cause: :out_of_range("count", 4),
  }

  expect builder.build(36, [call(outer, [2.value()])]).start() fails Fault {
    subroutine: "outer",
    cause: :out_of_range("count", 6),
  }
}

test "calls without a loop can't hang the service" {
  var builder = Builder.new()
  var top = builder.subroutine("level_0", body: [])
  for level in 1..60 {
    top = builder.subroutine("level_{level}", body: [call(top), call(top)])
  }

  expect builder.build(36, [call(top)]).start() fails Fault { cause: :too_much_work(_), .. }
}

test "a subroutine can't call itself or a later one" {
  var builder = Builder.new()
  _ = builder.subroutine("first", body: [call(Subroutine { name: each("first", "second") })])
  _ = builder.subroutine("second", body: [])
  expect builder.build(36, []) fails Mistake {
    subroutine: "first",
    problem: :unknown_subroutine(_),
  }
}

test "a call has to fit its subroutine" {
  var builder = Builder.new()
  ward = builder.subroutine("ward", parameters: [local("number", 1, 5)], body: [])
  expect builder.build(36, [each(call(ward), call(ward, [1.value(), 1.value()]))]) fails Mistake {
    problem: :wrong_argument_count("ward"),
    ..,
  }

  expect builder.build(36, [call(ward, [6.value()])]) fails Mistake {
    problem: :out_of_range("number", 6),
    ..,
  }

  expect builder.build(36, [say("<number>")]) fails Mistake {
    subroutine: "main",
    problem: :unknown_variable("number"),
  }
}

test "a name can't have two meanings" {
  var builder = Builder.new()
  age = builder.global("age", 0, 9)
  _ = builder.subroutine("quiz", body: [])
  match each(0..3) {
    0 => _ = builder.subroutine("quiz", body: [])
    1 => _ = builder.subroutine("main", body: [])
    else => _ = builder.subroutine("other", locals: [age], body: [])
  }

  expect builder.build(36, []) fails Mistake { problem: :duplicate_name(_), .. }
}
