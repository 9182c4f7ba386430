// What can be wrong with a script, when it's built and when it runs.

import ./machine/footprint { Footprint }

// Something in a script that has no meaning or can't fit on a screen, or a label that could be
// misread. Outside any subroutine, `subroutine` is "main".
pub data Mistake { subroutine: Text, problem: Problem }

pub type Problem =
  | bad_name(Text)
  | duplicate_name(Text)
  | bad_range(variable: Text)
  | unknown_variable(Text)
  | out_of_range(variable: Text, value: Int)
  | empty_menu(question: Text)
  | misread_label(question: Text, label: Text)
  | duplicate_label(question: Text, label: Text, earlier_number: Int, number: Int)
  | exit_outside_loop
  | unknown_subroutine(Text)
  | wrong_argument_count(subroutine: Text)
  | text_too_long(Text)
  | prompt_too_long(question: Text)
  | choice_too_long(question: Text, label: Text)
  | label_read_as_more(question: Text, label: Text)

Mistake is Shown {
  fn text(self) -> Text {
    reason = match @problem {
      :bad_name(name) => "\"{name}\" isn't a name of letters, digits and underscores"
      :duplicate_name(name) => "{name} is declared twice"
      :bad_range(name) => "the range of {name} is empty, or is every Int"
      :unknown_variable(name) => "{name} isn't declared here, or is declared with another range"
      :out_of_range(name, value) => "{name} can't hold {value}"
      :empty_menu(question) => "the menu \"{question}\" has no choices"
      :misread_label(question, label) =>
        "the menu \"{question}\" has the label \"{label}\", which is another choice's number"
      :duplicate_label(question, label, earlier_number, number) =>
        "the menu \"{question}\" has the label \"{label}\" for choice {number}, "
          + "which reads the same as that of choice {earlier_number}"
      :exit_outside_loop => "there's an exit_loop that isn't inside a loop"
      :unknown_subroutine(name) => "{name} is called, but isn't defined before its caller"
      :wrong_argument_count(name) => "{name} is called with the wrong number of arguments"
      :text_too_long(text) => "the text \"{text}\" can't be cut to fit the screen limit"
      :prompt_too_long(question) => "the prompt \"{question}\" can't fit the screen limit"
      :choice_too_long(question, label) =>
        "the menu \"{question}\" has the choice \"{label}\", which fits on no page"
      :label_read_as_more(question, label) =>
        "the menu \"{question}\" has the label \"{label}\", which would turn its page"
    }

    "in {@subroutine}, {reason}"
  }
}

// `deepest` is the prompt with the longest token, and names the variables that make it so long.
pub data TokenTooLong { limit: Size, deepest: Footprint }

TokenTooLong is Shown {
  fn text(self) -> Text {
    "the token limit is {@limit}, but a token would be {@deepest}"
  }
}

// `build` gave up on finding the longest token, so the script may or may not fit its limit.
// `subroutine` is the one that had taken the most work, and may be "main".
pub data TooHardToMeasure { max_build_work: Size, subroutine: Text }

TooHardToMeasure is Shown {
  fn text(self) -> Text {
    "the script is too hard to measure within max_build_work, which is {@max_build_work}, "
      + "and the most work went to {@subroutine}"
  }
}

// Something that a script did as it ran, and that it can't go on from.
pub data Fault { subroutine: Text, cause: Cause }

pub type Cause =
  | out_of_range(variable: Text, value: Int)
  | overflow
  | division_by_zero
  | too_much_work(max_work: Size)

Fault is Shown {
  fn text(self) -> Text {
    reason = match @cause {
      :out_of_range(name, value) => "{name} can't hold {value}"
      :overflow => "a calculation doesn't fit in an Int"
      :division_by_zero => "a number is divided by zero"
      :too_much_work(limit) => "one screen takes more work than max_work, which is {limit}"
    }

    "in {@subroutine}, {reason}"
  }
}

// A token that was damaged, or that another script made, such as an earlier version of this one.
pub data BadToken {}

BadToken is Shown {
  fn text(self) -> Text { "the token is damaged, or is from another script" }
}
