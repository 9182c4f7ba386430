import random
import tinytalk { Cause, Fault, Mistake, Options }
import ./model { Model }
import ./random_scripts {
  limited_options, qualified_source, random_reply, random_script, tightest_options,
}

type Outcome = waiting(Text) | ended(Text) | fault(Cause)

// Holds one conversation with both the machine and the model, and returns how many replies it took.
fn compare_conversation(seed: Int, options: Options = Options { max_work: 1000 }) -> Size {
  (source, script) = (qualified_source(seed, options), random_script(seed, options))
  var rng = random.new(seed), plain = Model.new(source, options), token = "", reply = ""
  for turn in 0..30 {
    expected: Outcome = {
      text = if turn == 0 { plain.run(source) } else { plain.reply(source, reply) }
      if plain.agenda.is_empty() { Outcome.ended(text) } else { :waiting(text) }
    } catch cause {
      :fault(cause)
    }

    actual: Outcome = {
      screen = if turn == 0 { script.start() } else { script.resume(token, reply) }
      token = screen.token else ""
      if screen.token is none { Outcome.ended(screen.text) } else { :waiting(screen.text) }
    } catch Fault(fault) {
      :fault(fault.cause)
    }

    expect actual == expected
    if actual is not :waiting(_) { return turn }
    reply = random_reply(edit rng, plain)
  }

  30
}

test "resuming from a token is like never having paused" (seed: Int) {
  _ = compare_conversation(seed)
}

test "resuming is like never having paused in a thousand fixed scripts, whose conversations last" {
  set_time_limit(120s)
  var turns = 0
  for seed in 0..1000 { turns += compare_conversation(seed) }
  expect turns > 5000
}

test "a conversation runs out of work at the same point as the model's" {
  set_time_limit(120s)
  for seed in 0..4000 {
    _ = compare_conversation(seed, Options { max_work: seed % 60 })
  }
}

fn compare_with_screen_limit(seed: Int) {
  options = limited_options(seed)
  _ = compare_conversation(seed, options)
  _ = compare_conversation(seed, Options { ..options, max_work: seed.floor_mod(60) })

  tightest = tightest_options(seed)
  _ = compare_conversation(seed, tightest)
  if tightest.screen_limit is some(limit) and limit > 0 {
    expect random_script(seed, Options { ..tightest, screen_limit: limit - 1 }) fails Mistake { .. }
  }
}

test "screens break, menus split and scripts are refused just where the model's are" (seed: Int) {
  compare_with_screen_limit(seed)
}

test "in 300 fixed scripts, breaks, pages and refusals are just where the model's are" {
  set_time_limit(120s)
  for seed in 0..300 { compare_with_screen_limit(seed) }
}
