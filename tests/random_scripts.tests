// Makes up small scripts that use every kind of step, and replies to their prompts.

import random { Rng }
import tinytalk { Builder, Options, Script }
import unicode
import tinytalk/steps {
  Choice, Comparison, Condition, Numeric, Operator, Step, Subroutine, Value, Variable,
}
import ../machine/code { Program }
import ../machine/compile { Definition }
import ../machine/screen_limit { ScreenLimit }
import ./model { Model, Routine, Source, bare_form, digit_ranges }
import ./model_screens { Refused, Screens }

const ranges = [
  (0, 1),
  (1, 3),
  (-4, 4),
  (7, 7),
  (0, 99),
  (-1_000_000, 1 << 40),
  (1, Int.max_value()),
]

// Some of these match each other, and some are also a choice's number.
const labels: List<Text> = [
  "yes", " Yes ", "no", "2", "sí", "Нет", "Ίσως ٧", "१८", "Yes!", "no 。", "2.", "1)", "?",
]

// What may follow a reply. The last is no closing mark.
const endings: List<Text> = [".", ",", "!", "?", ")", "।", "۔", "。", " ", "\r\n", ";"]

const words: List<Text> = ["", "a", "vote", "[€]", "голос", "🗳", "registration"]

// A wordy author has longer texts and menus, for a screen limit to cut and split.
type Author {
  rng: Rng,
  is_wordy: Bool,
  scope: List<Variable> = [],
  routines: Map<Text, Routine> = Map(),
  prompts: Size = 0,
}

// Every subroutine calls its parameters and locals v0, v1 and so on, so their names clash.
fn random_source(seed: Int, is_wordy: Bool) -> Source { source_for(seed, false, is_wordy) }

// The same script for the model, with names such as s2.v0, which is how a Footprint gives them.
pub fn qualified_source(seed: Int, options: Options = Options {}) -> Source fails Refused {
  var source = source_for(seed, true, options.screen_limit is not none)
  screens = Screens { options, variables: source.variables() }
  source.main = screens.cut(source.main)
  for _, edit routine in source.routines { routine.body = screens.cut(routine.body) }
  source
}

// The options with the lowest screen limit at which the model takes this seed's script.
pub fn tightest_options(seed: Int) -> Options {
  var rng = random.new(seed)
  more_label = ["More", "Ещё ~", "3", "Read the next part", "Next..."][rng.below(5)]
  retry_text = ["Sorry, please try again.", "", "\{?}"][rng.below(3)]
  candidates = List.filled_by(200, limit => Options { screen_limit: limit, more_label, retry_text })
  candidates[candidates.partition_point(options => is_refused(seed, options))]
}

fn is_refused(seed: Int, options: Options) -> Bool {
  _ = qualified_source(seed, options) catch _ { return true }
  false
}

// The same with some room to spare, which is usually little.
pub fn limited_options(seed: Int) -> Options {
  var rng = random.new(~seed)
  (options, spare) = (tightest_options(seed), rng.below(1 << rng.below(8)))
  Options { ..options, screen_limit: options.screen_limit.map(limit => Size(limit + spare)) }
}

fn source_for(seed: Int, is_qualified: Bool, is_wordy: Bool) -> Source {
  var author = Author { rng: random.new(seed), is_wordy }
  globals = author.variables("g", 1 + author.rng.below(4))
  for number in 0..author.rng.below(5) {
    (parameter_count, local_count) = (author.rng.below(3), author.rng.below(3))
    prefix = if is_qualified { "s{number}.v" } else { "v" }
    own = author.variables(prefix, parameter_count + local_count)
    (parameters, locals) = (own[..parameter_count], own[parameter_count..])
    author.scope = globals + own
    body = author.block(2 + author.rng.below(3), 2, false)
    author.routines["s{number}"] = Routine { parameters, locals, body }
  }

  author.scope = globals
  main = author.block(6, 2, false)
  Source { globals, routines: author.routines, main }
}

pub fn random_script(
  seed: Int,
  options: Options = Options {},
  limit: Size = 1000,
  is_wordy: Bool = false,
) -> Script {
  source = random_source(seed, is_wordy or options.screen_limit is not none)
  var builder = Builder.new()
  for global in source.globals { _ = builder.global(global.name, global.low, global.high) }
  for name, routine in source.routines {
    _ = builder.subroutine(name, routine.parameters, routine.locals, routine.body)
  }

  builder.build(limit, source.main, options)
}

pub fn random_program(seed: Int, limit: ScreenLimit? = none) -> Program {
  source = random_source(seed, limit is not none)
  definitions = source.routines.map((name, routine) => Definition {
    name,
    parameters: routine.parameters,
    locals: routine.locals,
    body: routine.body,
  })

  compile.compile(source.globals, definitions, source.main, limit)
}

// It's usually an answer to the prompt that the model is at.
pub fn random_reply(edit rng: Rng, model: Model) -> Text {
  var reply = random_wording(edit rng, model)
  while rng.chance(0.25) { reply.add(endings[rng.below(endings.size)]) }
  if rng.chance(0.7) { return reply }

  var respelled = ""
  for character in reply.chars {
    if unicode.digit_value(character) is some(digit) {
      zero = digit_ranges[2 * rng.below(digit_ranges.size / 2)]
      respelled.push_char(Char.of(u32(zero + digit)) else panic("a digit is a character"))
    } else {
      respelled.push_char(if rng.chance(0.5) { unicode.upper_char(character) } else { character })
    }
  }

  respelled
}

fn random_wording(edit rng: Rng, model: Model) -> Text {
  if rng.chance(0.1) { return ["what?", "", "0", "100"][rng.below(4)] }
  options = model.screens.options
  if options.screen_limit is not none and rng.chance(0.4) {
    return ["0", options.more_label[..], "5"][rng.below(3)]
  }

  match model.agenda[model.agenda.size - 1] {
    :run(:ask(variable, _)) => "{within(edit rng, variable)}"
    :run(:menu(_, choices)) if rng.chance(0.4) => {
      label = model.filled(choices[rng.below(choices.size)].label)
      if rng.chance(0.5) { "{label.trim().upper_ascii()}\n" } else { label }
    }
    else => "{1 + rng.below(3)}"
  }
}

fn within(edit rng: Rng, variable: Variable) -> Int {
  if rng.chance(0.1) {
    variable.high
  } else {
    variable.low + rng.below(variable.high - variable.low + 1)
  }
}

fn Author.variables(edit self, prefix: Str, count: Size) -> List<Variable> {
  List.filled_by(count, number => {
    (low, high) = ranges[@rng.below(ranges.size)]
    Variable { name: "{prefix}{number}", low, high }
  })
}

fn Author.variable(edit self) -> Variable { @scope[@rng.below(@scope.size)] }

fn Author.block(edit self, size: Size, depth: Size, is_in_loop: Bool) -> List<Step> {
  List.filled_by(size, _ => @step(depth, is_in_loop))
}

fn Author.branch(edit self, depth: Size, is_in_loop: Bool) -> List<Step> {
  var body = @block(@rng.below(3), depth, is_in_loop)
  match @rng.below(12) {
    0 => body.push(:finish)
    1 => body.push(:leave)
    2..=6 if is_in_loop => body.push(:exit_loop)
    else => {}
  }

  body
}

fn Author.step(edit self, depth: Size, is_in_loop: Bool) -> Step {
  match @rng.below(if depth == 0 { 10 } else { 14 }) {
    0..=3 if not @routines.is_empty() => {
      (name, routine) = (@routines.keys(), @routines.values())
      at = @rng.below(name.size)
      :call(Subroutine { name: name[at] }, routine[at].parameters.map(each => @value_for(each)))
    }
    0..=5 => :say(@said())
    6 | 7 => {
      variable = @variable()
      :set(variable, @value_for(variable))
    }
    8 => :ask(@variable(), @question())
    9 => :pause(@question())
    10 | 11 => :when(@condition(2), @branch(depth - 1, is_in_loop), @branch(depth - 1, is_in_loop))
    12 => @menu(depth - 1, is_in_loop)
    else => :repeat(@block(@rng.below(3), depth - 1, true) + [@menu(depth - 1, true)])
  }
}

fn Author.menu(edit self, depth: Size, is_in_loop: Bool) -> Step {
  size = 1 + @rng.below(if @is_wordy { 7 } else { 3 })
  drawn = List.filled_by(size, at => @label(at, size))

  // Labels can read the same only by showing a variable, or `build` would refuse them.
  prefix = "<{@variable().name}> "
  choices = drawn.map(label => {
    is_shared = drawn.count(other => bare_form(other) == bare_form(label)) > 1
    Choice {
      label: if is_shared { prefix + label } else { label },
      body: @branch(depth, is_in_loop),
    }
  })

  :menu(@question(), choices)
}

// A label can be another choice's number only by showing a variable, or `build` would refuse it.
fn Author.label(edit self, at: Size, choices: Size) -> Text {
  label = @text(labels[@rng.below(labels.size)])
  if bare_form(label).to_int() is some(number) and number <= choices and number != at + 1 {
    return label.replace("{number}", "<{@variable().name}>")
  }

  label
}

fn Author.said(edit self) -> Text {
  var text = "is <{@variable().name}>"
  while @is_wordy and @rng.chance(0.8) {
    text.add(if @rng.chance(0.2) { "\n" } else { " " })
    text.add(@text(words[@rng.below(words.size)]))
  }

  text
}

// Each question is different, so its text says which prompt it is.
fn Author.question(edit self) -> Text {
  @prompts += 1
  @text("q{@prompts}")
}

fn Author.text(edit self, start: Str) -> Text {
  if @rng.chance(0.15) { "{start} <{@variable().name}>" } else { start }
}

// Most of these are brought into range, or few conversations would last.
fn Author.value_for(edit self, variable: Variable) -> Value {
  size = variable.high - variable.low + 1
  match @rng.below(30) {
    0 => @value(2).plus(0)
    1..=9 => :constant(within(edit @rng, variable))
    else => @value(2).remainder(size.ceil_div(2)).plus(variable.low + (size - 1) / 2)
  }
}

fn Author.value(edit self, depth: Size) -> Value {
  match @rng.below(if depth == 0 { 4 } else { 6 }) {
    0 => :constant(@rng.below(9) - 2)
    1..=3 => :variable(@variable())
    else => :computed(Operator.all[@rng.below(5)], @value(depth - 1), @value(depth - 1))
  }
}

// A list of conditions is never empty here, since that would be always true or always false.
fn Author.condition(edit self, depth: Size) -> Condition {
  if depth == 0 or @rng.chance(0.7) {
    return :compare(Comparison.all[@rng.below(6)], @value(1), @value(1))
  }

  parts = List.filled_by(1 + @rng.below(2), _ => @condition(depth - 1))
  match @rng.below(3) {
    0 => :all_of(parts)
    1 => :any_of(parts)
    else => :none_of(parts)
  }
}
