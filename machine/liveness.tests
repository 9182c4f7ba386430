import ../steps {
  Numeric, Step, Subroutine, Variable, ask, call, choice, finish, leave, menu, pause, repeat, say,
  set, when,
}
import ./compile { Definition }

const a = Variable { name: "a", low: 0, high: 9 }
const b = Variable { name: "b", low: 0, high: 9 }
const helper = Subroutine { name: "helper" }

// The names of the variables that are needed at the script's only prompt.
fn needed(main: [Step], helper_body: [Step] = []) -> Text {
  definition = Definition { name: "helper", parameters: [], locals: [], body: helper_body }
  program = compile.compile([a, b], [definition], main)
  address = program.code.find_where(each => each is :prompt(_)) else panic("there's no prompt")
  var budget = Budget(Size.largest(), program)
  liveness = Liveness(program, edit budget)
  liveness.on_resuming(program, address).reads
    .list()
    .map(slot => program.variables[slot].name)
    .join(" ")
}

test "a variable is needed if it's read before it's written" {
  expect needed([say("<a>"), pause(""), say("<b>")]) == "b"
  expect needed([pause(""), set(a, 1), say("<a><b>")]) == "b"
  expect needed([pause(""), set(a, a.plus(1).times(2))]) == "a"
  expect needed([ask(a, ""), say("<a>")]) == ""
  expect needed([pause(""), finish(), say("<a>")]) == ""
}

test "a variable is needed if even one path reads it" {
  expect needed([pause(""), when(b.equals(1), [set(a, 1)]), say("<a>")]) == "a b"
  expect needed([pause(""), when(b.equals(1), [set(a, 1)], [set(a, 2)]), say("<a>")]) == "b"
  expect needed([repeat([say("<a>"), repeat([say("<b>"), pause("")])])]) == "b"
  expect needed([repeat([say("<a>"), pause("")])]) == "a"
}

test "a question's own variables are needed only if it can be asked again" {
  expect needed([ask(a, "It was <a>")]) == "a"
  expect needed([menu("<a>", [choice("<b>")])]) == "a b"
  expect needed([pause("<a>")]) == ""
}

test "a call reads and writes what its subroutine does" {
  main = [pause(""), call(helper), say("<a>")]
  expect needed(main, [say("<b>")]) == "a b"
  expect needed(main, [set(a, 1)]) == ""
  expect needed(main, [when(b.equals(1), [leave()]), set(a, 1)]) == "a b"
  expect needed(main, [when(b.equals(1), [finish()]), set(a, 1)]) == "b"
  expect needed(main, [finish()]) == ""
}
