// A plain version of the rules for what fits on a screen. It writes out each screen that it might
// show, and counts its characters.

import tinytalk { Options }
import tinytalk/steps { Choice, Step, Variable }

pub data Screens { options: Options, variables: List<Variable> }

// The steps can't be built with this screen limit.
pub data Refused {}

pub fn length_of(text: Str) -> Int {
  text.char_list()
    .sum(each => if `^{}[]\|~€`.contains("{each}") or each.utf8_size() == 4 { 2 } else { 1 })
}

pub fn Screens.more(self) -> List<Text> { ["0. {@options.more_label}"] }

pub fn Screens.retry(self) -> List<Text> {
  if @options.retry_text == "" { [] } else { [@options.retry_text] }
}

pub fn Screens.fit(self, lines: [Text]) -> Bool {
  limit = @options.screen_limit else return true
  var text = lines.join("\n")
  for variable in @variables {
    (low, high) = ("{variable.low}", "{variable.high}")
    text = text.replace("<{variable.name}>", if low.size > high.size { low } else { high })
  }

  length_of(text) <= limit
}

// The lines of each of a menu's pages.
pub fn Screens.pages(self, question: Text, choices: [Choice]) -> List<List<Text>>? {
  var rest = List.filled_by(choices.size, at => "{at + 1}. {choices[at].label}")
  var pages = List<List<Text>>()
  while not @fit(@retry() + [question] + rest) {
    candidates = List.filled_by(rest.size, at => [question] + rest[..=at] + @more())
    last = try candidates.find_last_where(page => @fit(@retry() + page))
    pages.push(candidates[last])
    rest.remove_range(0, last + 1)
  }

  pages + [[question] + rest]
}

fn Screens.pieces(self, text: Text) -> List<Text> fails Refused {
  if @fit([text] + @more()) { return [text] }
  for at in reverse 0..text.size {
    if text[at] is ' ' | '\n' and @fit([Text(text[..at])] + @more()) {
      return [Text(text[..at])] + @pieces(text[at + 1..])
    }
  }

  fail Refused {}
}

// The same steps, with a `say` for each piece of a text that has to be cut.
pub fn Screens.cut(self, body: [Step]) -> List<Step> fails Refused {
  var steps = List<Step>()
  for step in body {
    if not @allows(step) { fail Refused {} }
    match step {
      :say(text) => steps.append(@pieces(text).map(piece => Step.say(piece)))
      :menu(question, choices) => {
        steps.push(:menu(question, choices.map(each => Choice { ..each, body: @cut(each.body) })))
      }
      :when(condition, then, otherwise) => steps.push(:when(condition, @cut(then), @cut(otherwise)))
      :repeat(inner) => steps.push(:repeat(@cut(inner)))
      else => steps.push(step)
    }
  }

  steps
}

fn Screens.allows(self, step: Step) -> Bool {
  match step {
    :pause(text) => @fit([text])
    :ask(_, question) => @fit(@retry() + [question])
    :menu(question, choices) => @pages(question, choices) is not none
    else => true
  }
}
