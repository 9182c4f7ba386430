// Checks what tokens hold against a plain search of every path through the model's agenda.

import random
import tinytalk { Fault, Footprint, Options, TokenTooLong }
import tinytalk/steps { Condition, Value }
import ./model { Agenda, Model, Source, Task, advanced }
import ./random_scripts { limited_options, qualified_source, random_reply, random_script }

// Every agenda that can follow from this one, without going on past any for which `stops` is true.
fn reachable(source: Source, start: Agenda, stops: fn(Task) -> Bool) -> Set<Agenda> {
  var seen = Set<Agenda>(), pending = [start].list()
  while pending.pop() is some(agenda) {
    task = agenda.last() else continue
    if not seen.add(agenda) or stops(task) { continue }
    ways = match task {
      :run(:when(_, _, _)) => 2
      :run(:menu(_, choices)) => choices.size
      else => 1
    }

    for way in 0..ways { pending.push(advanced(source, agenda, way)) }
  }

  seen
}

fn writes(task: Task, name: Str) -> Bool {
  task is :run(:set(variable, _) | :ask(variable, _)) and variable.name == name
}

fn reads(task: Task, name: Str) -> Bool {
  placeholder = "<{name}>"
  match task {
    :run(:say(text) | :pause(text) | :ask(_, text)) => text.contains(placeholder)
    :run(:menu(text, choices)) => {
      text.contains(placeholder) or choices.any(choice => choice.label.contains(placeholder))
    }
    :run(:set(_, value)) => is_in_value(name, value)
    :run(:when(condition, _, _)) => is_in_condition(name, condition)
    else => false
  }
}

fn is_in_value(name: Str, value: Value) -> Bool {
  match value {
    :constant(_) => false
    :variable(variable) => variable.name == name
    :computed(_, left, right) => is_in_value(name, left) or is_in_value(name, right)
  }
}

fn is_in_condition(name: Str, condition: Condition) -> Bool {
  match condition {
    :compare(_, left, right) => is_in_value(name, left) or is_in_value(name, right)
    :all_of(parts) | :any_of(parts) | :none_of(parts) =>
      parts.any(part => is_in_condition(name, part))
  }
}

// The variables that can be read again once this agenda's prompt has been shown, or at a break
// before it, and that have more than one value. Each comes with its number of values.
fn needed(source: Source, agenda: Agenda, is_at_break: Bool) -> Map<Text, u64> {
  has_paused = agenda.last() is some(:run(:pause(_))) and not is_at_break
  start = if has_paused { advanced(source, agenda, 0) } else { agenda }
  var found = Map<Text, u64>()
  for variable in source.variables() {
    name = variable.name
    ahead = reachable(source, start, task => reads(task, name) or writes(task, name))
    if variable.low < variable.high and ahead.any(later => reads(later[later.size - 1], name)) {
      found[name] = u64(variable.high - variable.low + 1)
    }
  }

  found
}

// The routines that are waiting at this agenda's prompt, back to one that no path returns from.
fn waiting(source: Source, agenda: Agenda) -> List<Text> {
  var names = List<Text>(), inner = copy agenda
  for at, task in reverse agenda {
    :end_call(name) = task else continue
    names.insert(0, name)
    if not reachable(source, inner, each => each == task).has(agenda[..=at]) { return names }
    inner = agenda[..at]
  }

  ["main"] + names
}

fn question_at(source: Source, agenda: Agenda, is_at_break: Bool) -> Text? {
  if is_at_break and agenda.last() is some(:run(:say(line))) { return source.unqualified(line) }
  :run(:pause(text) | :ask(_, text) | :menu(text, _)) = try agenda.last() else return none
  source.unqualified(text)
}

fn held(footprint: Footprint) -> Map<Text, u64> {
  found = Map.of(footprint.variables, each => (each.name, each.values))
  expect found.size == footprint.variables.size
  found
}

fn check_tokens(seed: Int, options: Options = Options {}) {
  (source, script) = (qualified_source(seed, options), random_script(seed, options))
  var rng = random.new(seed), plain = Model.new(source, options)
  var screen = script.start() catch Fault(_) { return }
  _ = plain.run(source)
  for _ in 0..6 {
    token = screen.token else return
    footprint = script.inspect(token)
    expect footprint.question == question_at(source, plain.agenda, plain.is_at_break)
    expect held(footprint) == needed(source, plain.agenda, plain.is_at_break)
    expect footprint.stack == waiting(source, plain.agenda)
    expect token.size == footprint.token_size
    expect token.size <= (script.deepest?.token_size else 0)

    reply = random_reply(edit rng, plain)
    screen = script.resume(token, reply) catch Fault(_) { return }
    _ = plain.reply(source, reply)
  }
}

fn check_deepest(seed: Int, options: Options = Options {}) {
  (source, can_break) = (qualified_source(seed, options), options.screen_limit is not none)
  agendas = reachable(source, Model.new(source).agenda, _ => false)
  deepest = random_script(seed, options).deepest else {
    expect agendas.all(agenda => question_at(source, agenda, can_break) is none)
    return
  }

  expect [false, can_break].any(
    is_at_break => agendas.any(
      agenda => question_at(source, agenda, is_at_break) == deepest.question
        and needed(source, agenda, is_at_break) == held(deepest)
    )
  )

  // It's refused just when that prompt is over the limit, and the refusal describes that prompt.
  size = Size(deepest.token_size)
  expect random_script(seed, options, size).deepest == deepest
  refusal: TokenTooLong? = {
    _ = random_script(seed, options, size - 1)
    none
  } catch TokenTooLong(found) {
    some(found)
  }

  expect refusal == TokenTooLong { limit: size - 1, deepest }
}

test "a token holds exactly the variables that can be read again" (seed: Int) { check_tokens(seed) }

test "the deepest prompt can be reached, and needs the variables that are named" (seed: Int) {
  check_deepest(seed)
}

test "in 200 fixed scripts, each token and the deepest prompt hold just what can be read again" {
  set_time_limit(120s)
  for seed in 0..200 {
    check_tokens(seed)
    check_deepest(seed)
  }
}

test "at breaks and pages, each token and the deepest one hold just what can be read again" {
  set_time_limit(120s)
  for seed in 0..60 {
    check_tokens(seed, limited_options(seed))
    check_deepest(seed, limited_options(seed))
  }
}
