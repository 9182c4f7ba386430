// The helpers that more than one file of tests needs.

import tinytalk { Builder, Options, Screen, Script }
import tinytalk/steps { Step, Variable, choice, menu, say }

pub const retry = "Sorry, please try again.\n"

pub fn token_of(screen: Screen) -> Text { screen.token else panic("the conversation has ended") }

// The screen that a new conversation gets to with these replies.
pub fn screen_after(script: Script, replies: [Str]) -> Screen {
  var screen = script.start()
  for reply in replies { screen = script.resume(token_of(screen), reply) }
  screen
}

// Whether the reply gets the retry line and this screen again, with the same token.
pub fn is_retry(script: Script, screen: Screen, reply: Str) -> Bool {
  script.resume(token_of(screen), reply) == Screen { ..screen, text: retry + screen.text }
}

// The text that a reply to this screen ends the conversation with, or none if it gets a retry.
pub fn answer_at(script: Script, screen: Screen, reply: Str) -> Text? {
  next = script.resume(token_of(screen), reply)
  if next.token is none { return next.text }
  expect is_retry(script, screen, reply)
  none
}

// The same for a reply to the first screen.
pub fn answer(script: Script, reply: Str) -> Text? { answer_at(script, script.start(), reply) }

// A screen's text on one line, with a / for each line break.
pub fn slashed(screen: Screen) -> Text { screen.text.replace("\n", "/") }

// A menu whose choices say their own numbers.
pub fn numbered_menu(question: Str, labels: [Text]) -> Step {
  menu(question, List.filled_by(labels.size, at => choice(labels[at], [say("{at + 1}")])))
}

// The labels of a `menu_script` can show these. Each starts at the number that it's named for.
pub const menu_globals = [
  Variable { name: "zero", low: 0, high: 9 },
  Variable { name: "one", low: 1, high: 9 },
  Variable { name: "two", low: 2, high: 9 },
]

// A script that's only a `numbered_menu`.
pub fn menu_script(question: Str, labels: [Text], options: Options = Options {}) -> Script {
  var builder = Builder.new()
  for global in menu_globals { _ = builder.global(global.name, global.low, global.high) }
  builder.build(36, [numbered_menu(question, labels)], options)
}

pub const counties: List<Text> = [
  "Mombasa", "Kwale", "Kilifi", "Lamu", "Garissa", "Wajir", "Mandera",
]

// A `menu_script` of the counties. At a screen limit of 70 it has three pages, and at 160 one.
pub fn county_menu(screen_limit: Size, more_label: Str = "More", extra: [Text] = []) -> Script {
  menu_script("County?", counties + extra, Options { screen_limit, more_label })
}

// Each page of the menu that the script starts with, up to the one that has no More line.
pub fn pages_of(script: Script) -> List<Screen> {
  var pages = [script.start()].list()
  while pages[pages.size - 1].text.contains("\n0. ") {
    pages.push(script.resume(token_of(pages[pages.size - 1]), "0"))
  }

  pages
}

// The `slashed` text of each page of a split menu. The last has to turn to the first.
pub fn page_texts(script: Script) -> List<Text> {
  pages = pages_of(script)
  expect script.resume(token_of(pages[pages.size - 1]), "0") == pages[0]
  pages.map(page => slashed(page))
}
