// Every name in this file's JSON is hashed into tokens. If a test fails because you renamed
// something, give it its old name in JSON, as the comment on `Program.fingerprint` says.

import ../steps { Comparison, Operator, Variable }
import ./prompt { Branch, Expected }
import ./template { Piece }

test "the names in a program's JSON stay the same, since tokens depend on them" {
  program = Program {
    variables: [Variable { name: "n", low: 0, high: 9 }],
    global_count: 1,
    code: [:finish],
    routines: [Routine { name: "main", entry: 1, first: 0, end: 2, parameters: [3] }],
  }

  start = `{"variables":[{"name":"n","low":0,"high":9}],"global_count":1,"code":["finish"],`
    + `"routines":[{"name":"main","entry":1,"first":0,"end":2,"parameters":[3]}]`
  expect json.encode(program) == start + "}"

  limit = ScreenLimit { max_width: 70, more_label: "More", retry_text: "Sorry" }
  expect json.encode(Program { ..program, screen_limit: limit })
    == start + `,"screen_limit":{"max_width":70,"more_label":"More","retry_text":"Sorry"}}`
}

// The part of a program's JSON that stands for this instruction.
fn json_of(take instruction: Instruction) -> Text {
  whole = json.encode(Program { code: [instruction] })
  whole.trim_prefix(`{"variables":[],"global_count":0,"code":[`).trim_suffix(`],"routines":[]}`)
}

test "the names of instructions stay the same in JSON, since tokens depend on them" {
  line = Template { pieces: [Piece { before: "a", slot: 1 }], ending: "b" }
  expect json_of(:say(line, 2)) == `{"say":[{"pieces":[{"before":"a","slot":1}],"ending":"b"},2]}`
  expect json_of(:store(:slot(1), 2, 3)) == `{"store":[{"slot":1},2,3]}`
  expect json_of(:again(1)) == `{"again":1}`
  expect json_of(:call(1, 2)) == `{"call":[1,2]}`
  expect json_of(:leave) == `"leave"`
  expect json_of(:finish) == `"finish"`
  for at, name in ["plus", "minus", "times", "divided_by", "remainder"] {
    expect json_of(:compute(Operator.all[at], :constant(1), :slot(2), 3, 4))
      == `{"compute":["` + name + `",{"constant":1},{"slot":2},3,4]}`
  }

  for at, name in ["equal", "unequal", "below", "at_most", "above", "at_least"] {
    expect json_of(:branch(Comparison.all[at], :constant(1), :slot(2), 3, 4))
      == `{"branch":["` + name + `",{"constant":1},{"slot":2},3,4]}`
  }
}

// The part of a prompt's JSON that says what it expects.
fn json_of_expected(take expects: Expected) -> Text {
  prompt = Prompt { source: "Q", question: Template { pieces: [], ending: "Q" }, expects }
  start = `{"prompt":{"source":"Q","question":{"pieces":[],"ending":"Q"},"expects":`
  whole = json_of(:prompt(prompt))
  expect whole.starts_with(start)
  whole.trim_prefix(start).trim_suffix("}}")
}

test "the names in prompts stay the same in JSON, since tokens depend on them" {
  expect json_of_expected(:anything(1)) == `{"anything":1}`
  expect json_of_expected(:number(1, 2)) == `{"number":[1,2]}`
  expect json_of_expected(:choice([
    Branch { label: Template { pieces: [], ending: "A" }, next: 1 },
  ])) == `{"choice":[{"label":{"pieces":[],"ending":"A"},"next":1}]}`
  expect json_of_expected(:more(Break { room: 1, usable_width: 2, next: 3 }))
    == `{"more":{"size":1,"max_width":2,"next":3}}`
  expect json_of_expected(:page(1, 2)) == `{"page":[1,2]}`
  expect json_of_expected(:last_page(1, Box.of(SplitMenu { branches: [], more_label: "More" })))
    == `{"last_page":[1,{"branches":[],"more_label":"More"}]}`
}
