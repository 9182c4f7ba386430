// Gives the same answers to a script with a screen limit and without one. It knows nothing of where
// screens should break.

import random
import tinytalk { Fault, Options, Screen, Script }
import ./model { Model, bare_form }
import ./model_screens { length_of }
import ./random_scripts { limited_options, qualified_source, random_reply, random_script }

// Asks for more until there's none, and returns all the text, with the token of the first screen
// that shows a question.
fn read_on(script: Script, options: Options, take first: Screen) -> Screen {
  var screen = take first, seen = List<Text>(), token: Text? = none
  loop {
    expect length_of(screen.text) <= (options.screen_limit else 0)
    var lines = screen.text.split('\n').map(line => Text(line))

    // Only a question starts with a q, and each page repeats it.
    if seen.first_where(line => line.starts_with("q")) is some(question) {
      expect lines.remove(0) == question
    } else {
      token = screen.token
    }

    seen.append(lines)
    if seen.last() != "0. {options.more_label}" { return Screen { text: seen.join("\n"), token } }

    _ = seen.pop()
    screen = script.resume(screen.token else panic("there's more to come"), "0")
  }
}

fn next_screen(script: Script, token: Text?, reply: Str) -> Screen {
  script.resume(token else return script.start(), reply)
}

// On a page, 0 isn't an answer, and nor is the More label unless it's a choice's number.
fn turns_page(reply: Str, choices: Size, options: Options) -> Bool {
  bare = bare_form(reply)
  if bare.to_int() is some(number) and 0 <= number <= choices { return number == 0 }
  bare == bare_form(options.more_label)
}

fn compare_limits(seed: Int) {
  options = limited_options(seed)
  source = qualified_source(seed, options)
  limited = random_script(seed, options)
  unlimited = random_script(seed, Options { ..options, screen_limit: none }, is_wordy: true)

  // The model only supplies replies.
  var rng = random.new(seed), plain = Model.new(source)
  var limited_token: Text? = none, unlimited_token: Text? = none, reply = ""
  for turn in 0..20 {
    expected = next_screen(unlimited, unlimited_token, reply) catch Fault(fault) {
      _ = read_on(limited, options, next_screen(limited, limited_token, reply)) catch Fault(same) {
        expect same == fault
        return
      }

      panic("it had no fault")
    }

    actual = read_on(limited, options, next_screen(limited, limited_token, reply))
    expect actual.text.replace("\n", " ") == expected.text.replace("\n", " ")
    expect (actual.token is none) == (expected.token is none)
    if actual.token is none { return }

    (limited_token, unlimited_token) = (actual.token, expected.token)
    _ = if turn == 0 { plain.run(source) } else { plain.reply(source, reply) }
    reply = random_reply(edit rng, plain)
    if plain.agenda.last() is some(:run(:menu(_, choices)))
        and turns_page(reply, choices.size, options) {
      reply = "1"
    }
  }
}

test "breaking loses nothing, and no screen is over the limit" (seed: Int) { compare_limits(seed) }

test "in 300 fixed scripts, breaking loses nothing, and no screen is over the limit" {
  set_time_limit(120s)
  for seed in 0..300 { compare_limits(seed) }
}

test "breaking loses nothing when the More label is 3, and a split menu has two choices" {
  compare_limits(865)
}
