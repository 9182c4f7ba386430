// Decides what fits on a screen: where text is cut, where a menu is split, and where a screen
// breaks.
//
// It goes by *room*, which room.stet measures with each variable at its widest. So none of this
// depends on a conversation's values.

import json { Json }
import ../steps { Choice, Variable }
import ./code as codes { Address, Instruction, Program }
import ./meaning { State }
import ./prompt { Branch, Prompt, choice_prefix }
import ./room as rooms { choice_room, counted_prompt_room, question_room, room_within }
import ./template { Template }
import ./width {
  counted_width, counts_add, is_within, line_break_counts_once, plain_bytes_count_once, width_of,
}

part proofs/fitting, proofs/screens

const cut_points = ascii_set(" \n")

// Its fields' names are hashed into tokens. See `Program.fingerprint`.
pub data ScreenLimit { max_width: Size, more_label: Text, retry_text: Text }

// A page shows a menu's choices from `first` up to `end`.
pub data Page { first: Size, end: Size }

// With a screen limit, each line and prompt has a break before it, whose question is the More line.
// If the screen has no room for what's next, the break waits for any reply, and is then tried again
// on the new screen.
pub data Break {
  // The room that the line or prompt at `next` takes.
  room: Size,

  // How wide the screen may be once that's added. For a prompt it's the screen limit, and for a
  // line it's less, since the More line has to fit below.
  usable_width: Size,
  next: Address,
}

// The names in JSON are hashed into tokens, so these keep their first ones. See
// `Program.fingerprint`.
pub Break is Json {
  room as "size"
  usable_width as "max_width"
}

// Whether what's next can join a screen whose lines have already taken this much room.
pub fn Break.has_room_after(self, used: Int) -> Bool { used <= room_within(@usable_width) - @room }

pub fn ScreenLimit.fits(self, room: Int) -> Bool { room <= room_within(@max_width) }
pub fn ScreenLimit.fits_with_more(self, room: Int) -> Bool { @fits(room + @more_room()) }
pub fn ScreenLimit.fits_with_retry(self, room: Int) -> Bool { @fits(@retry_room() + room) }

fn ScreenLimit.more_line(self) -> Text { choice_prefix(0) + @more_label }

fn ScreenLimit.more_room(self) -> Int {
  claim result == @counted_more_room()

  choice_prefix(0).size + width_of(@more_label) + 1
}

fn ScreenLimit.retry_room(self) -> Int {
  claim result == @counted_retry_room()

  if @retry_text.is_empty() { 0 } else { width_of(@retry_text) + 1 }
}

// Cuts said text into lines, each with as many words as fit above the More line. A word that's too
// long gets a line to itself. No <name> has a space in it, so the text is cut as it's written.
pub fn ScreenLimit.cut<E>(self, text: Str, word_width: fn(Str) -> Int fails E) -> List<Text>
    fails E {
  more_room = @more_room()
  var lines = List<Text>(), line_start = 0, word_start = 0, used = 0
  for word in text.split_in(cut_points) {
    word_room = word_width(word) + 1
    if used > 0 and not @fits(used + word_room + more_room) {
      lines.push(text[line_start..word_start - 1])
      (line_start, used) = (word_start, 0)
    }

    used += word_room
    word_start += word.size + 1
  }

  lines.push(text[line_start..])
  lines
}

// Splits a menu into pages, or gives one page if it all fits. A choice that's too long gets a page
// to itself.
pub fn ScreenLimit.split(
  self,
  question: Template,
  branches: [Branch],
  variables: [Variable],
) -> List<Page> {
  choice_rooms = List.filled_by(branches.size, at => choice_room(at + 1, branches[at], variables))
  (heading_room, more_room) = (@retry_room() + question_room(question, variables), @more_room())
  var pages = List<Page>(), first = 0, used = 0, remaining_room = choice_rooms.sum()
  for index, room in choice_rooms {
    if @fits(heading_room + remaining_room) { break }
    if index > first and not @fits(heading_room + used + room + more_room) {
      pages.push(Page { first, end: index })
      (first, used, remaining_room) = (index, 0, remaining_room - used)
    }

    used += room
  }

  pages.push(Page { first, end: choice_rooms.size })
  pages
}

// All that a page shows, as a script would write it.
pub fn ScreenLimit.page_text(self, question: Str, choices: [Choice], page: Page) -> Text {
  var lines = List<Text>()
  if not question.is_empty() { lines.push(question) }
  for index in page.first..page.end { lines.push(choice_prefix(index + 1) + choices[index].label) }
  if page.end < choices.size { lines.push(@more_line().replace("<", "<<")) }
  lines.join("\n")
}

pub fn ScreenLimit.break_before_line(self, source: Str, room: Int, next: Address) -> Prompt {
  @prompt_for(source, Break {
    room: Size(room),
    usable_width: Size(@max_width - @more_room()),
    next,
  })
}

pub fn ScreenLimit.break_before_prompt(self, source: Str, room: Int, next: Address) -> Prompt {
  @prompt_for(source, Break { room: Size(room), usable_width: @max_width, next })
}

fn ScreenLimit.prompt_for(self, source: Str, check: Break) -> Prompt {
  Prompt { source, question: Template { pieces: [], ending: @more_line() }, expects: :more(check) }
}
