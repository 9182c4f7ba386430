// Works out what fits on a screen. It's all done as the script is built, with each variable at its
// widest, so breaks never depend on values.
//
// The *size* of some lines is their width with a line break after each. So sizes add up, and no
// lines at all have a size of 0.

import ./code { Address }
import ./prompt { Break, Prompt }
import ./template { Template }
import ./width { width_of }

pub data ScreenLimit { max_width: Size, more_label: Text, retry_text: Text }

// A screen's last line needs no line break.
pub fn ScreenLimit.has_room_for(self, size: Int) -> Bool { size <= @max_width + 1 }

pub fn ScreenLimit.more_line(self) -> Text { "0. {@more_label}" }
pub fn ScreenLimit.more_size(self) -> Int { width_of(@more_line()) + 1 }

pub fn ScreenLimit.retry_size(self) -> Int {
  if @retry_text.is_empty() { 0 } else { width_of(@retry_text) + 1 }
}

// The break before the line or prompt at `next`, which needs `spare` room to be left below it.
pub fn ScreenLimit.break_before(self, source: Str, size: Int, spare: Int, next: Address) -> Prompt {
  Prompt {
    source,
    question: Template { pieces: [], ending: @more_line() },
    expects: :more(Break { size: Size(size), max_width: Size(@max_width - spare), next }),
  }
}
