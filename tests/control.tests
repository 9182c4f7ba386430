import tinytalk { Builder, Fault, Mistake, Options }
import tinytalk/steps {
  Condition, Numeric, all_of, any_of, ask, exit_loop, finish, none_of, repeat, repeat_while, say,
  set, when,
}

fn is_true(condition: Condition) -> Bool {
  Builder.new().build(36, [when(condition, [say("yes")], otherwise: [say("no")])]).start().text
    == "yes"
}

test "each comparison of two values agrees with that of two Ints" {
  (a, b) = (each(-1, 0, 1), each(-1, 0, 1))
  (left, right) = (a.plus(0), b.times(1))
  expect is_true(left.equals(right)) == (a == b) and is_true(left.differs_from(right)) == (a != b)
  expect is_true(left.is_below(right)) == (a < b) and is_true(left.is_at_most(right)) == (a <= b)
  expect is_true(left.is_above(right)) == (a > b) and is_true(left.is_at_least(right)) == (a >= b)
}

test "conditions are combined" (facts: List<Bool>) {
  parts = facts.map(fact => Int(fact).equals(1))
  expect is_true(all_of(parts)) == (not facts.has(false))
  expect is_true(any_of(parts)) == facts.has(true)
  expect is_true(none_of(parts)) == (not facts.has(true))
}

test "a condition isn't tested once the answer is known" {
  faulty = 1.divided_by(0).equals(0)
  expect not is_true(all_of([1.equals(2), faulty]))
  expect is_true(any_of([1.equals(1), faulty]))
  expect not is_true(none_of([1.equals(1), faulty]))
}

test "exit_loop leaves the innermost loop, and finish ends everything" {
  var builder = Builder.new()
  row = builder.global("row", 1, 9)
  script = builder.build(36, [
    repeat([
      when(row.equals(3), [exit_loop()]),
      repeat([say("inner <row>"), exit_loop(), say("never")]),
      set(row, row.plus(1)),
    ]),
    repeat([say("end"), finish()]),
    say("never"),
  ])

  expect script.start().text == "inner 1\ninner 2\nend"
}

test "exit_loop outside a loop is refused" {
  main = each([exit_loop(), repeat([])], [repeat([]), exit_loop()])
  expect Builder.new().build(36, main) fails Mistake { problem: :exit_outside_loop, .. }
}

test "a loop can't hang the service" {
  expect Builder.new().build(36, [repeat([])]).start() fails Fault {
    cause: :too_much_work(10_000_000),
    ..,
  }

  var builder = Builder.new()
  count = builder.global("count", 0, 10)
  main = [repeat_while(count.is_below(10), [set(count, count.plus(1))]), say("<count>")]

  // Each round compares, adds, sets and repeats. Then come a last comparison and a line of 3 bytes.
  expect builder.build(36, main, Options { max_work: 44 }).start().text == "10"
  expect builder.build(36, main, Options { max_work: 43 }).start() fails Fault {
    cause: :too_much_work(43),
    ..,
  }
}

// The question should be inside the loop. As it is, a reply that's no ward's is looked up for ever.
test "a long loop can't hang the service, and is stopped after fewer rounds than a short one" {
  var builder = Builder.new()
  (ward, rounds) = (builder.global("ward", 1, 9999), builder.global("rounds", 0, 10_000))
  lookup = List.filled_by(5000, at => when(ward.equals(at + 1), [say("Hall {at + 1}"), finish()]))
  script = builder.build(36, [ask(ward, "Ward?"), repeat(lookup + [set(rounds, rounds.plus(1))])])
  token = script.start().token else panic("it asks for a ward")
  expect script.resume(token, "5000").text == "Hall 5000"
  expect script.resume(token, "5001") fails Fault { cause: :too_much_work(_), .. }
}
