// Works out what fits on a screen. It's all done as the script is built, with each variable at its
// widest, so breaks never depend on values.
//
// The *size* of some lines is their width with a line break after each. So sizes add up, and no
// lines at all have a size of 0.

import ../steps { Choice, Variable }
import ./code as codes { Address, Instruction, Program }
import ./meaning { State }
import ./prompt { Break, Prompt }
import ./template { Template }
import ./width {
  counted_width, counts_add, is_within, line_break_counts_once, plain_bytes_count_once, width_of,
}

part proofs/fitting, proofs/screens

const cut_points = ascii_set(" \n")

// Its fields' names are hashed into tokens. See `Program.fingerprint`.
pub data ScreenLimit { max_width: Size, more_label: Text, retry_text: Text }

// A page shows a menu's choices from `first` up to `end`.
pub data Page { first: Size, end: Size }

// A screen's last line needs no line break.
pub fn ScreenLimit.has_room_for(self, size: Int) -> Bool { size <= @max_width + 1 }

pub fn ScreenLimit.more_line(self) -> Text { "0. {@more_label}" }
pub fn ScreenLimit.more_size(self) -> Int { width_of(@more_line()) + 1 }

pub fn ScreenLimit.retry_size(self) -> Int {
  if @retry_text.is_empty() { 0 } else { width_of(@retry_text) + 1 }
}

// Cuts said text into lines, each with as many words as fit above the More line. A word that's too
// long gets a line to itself. No <name> has a space in it, so the text is cut as it's written.
pub fn ScreenLimit.cut<E>(self, text: Str, word_width: fn(Str) -> Int fails E) -> List<Text>
    fails E {
  more_size = @more_size()
  var lines = List<Text>(), line_start = 0, word_start = 0, size = 0
  for word in text.split_in(cut_points) {
    word_size = word_width(word) + 1
    if size > 0 and not @has_room_for(size + word_size + more_size) {
      lines.push(text[line_start..word_start - 1])
      (line_start, size) = (word_start, 0)
    }

    size += word_size
    word_start += word.size + 1
  }

  lines.push(text[line_start..])
  lines
}

// Splits a menu into pages, or gives one page if it all fits. A choice that's too long gets a page
// to itself.
pub fn ScreenLimit.split(self, question_size: Int, choice_sizes: [Int]) -> List<Page> {
  (heading_size, more_size) = (@retry_size() + question_size, @more_size())
  var pages = List<Page>(), first = 0, size = 0, remaining_size = choice_sizes.sum()
  for index, choice_size in choice_sizes {
    if @has_room_for(heading_size + remaining_size) { break }
    if index > first and not @has_room_for(heading_size + size + choice_size + more_size) {
      pages.push(Page { first, end: index })
      (first, size, remaining_size) = (index, 0, remaining_size - size)
    }

    size += choice_size
  }

  pages.push(Page { first, end: choice_sizes.size })
  pages
}

// All that a page shows, as a script would write it.
pub fn ScreenLimit.page_text(self, question: Str, choices: [Choice], page: Page) -> Text {
  var lines = List<Text>()
  if not question.is_empty() { lines.push(question) }
  for index in page.first..page.end { lines.push("{index + 1}. {choices[index].label}") }
  if page.end < choices.size { lines.push(@more_line().replace("<", "<<")) }
  lines.join("\n")
}

// The break before the line or prompt at `next`, which needs `spare` room to be left below it.
pub fn ScreenLimit.break_before(self, source: Str, size: Int, spare: Int, next: Address) -> Prompt {
  Prompt {
    source,
    question: Template { pieces: [], ending: @more_line() },
    expects: :more(Break { size: Size(size), max_width: Size(@max_width - spare), next }),
  }
}
