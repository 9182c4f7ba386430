// A menu script machine that packs a paused conversation into a short token.

pub module

import ./failures
import ./machine/code { Program }
import ./machine/compile { Definition }
import ./machine/run { Conversation }
import ./steps { Step, Subroutine, Variable }

pub type Mistake = failures.Mistake
pub type Problem = failures.Problem
pub type Fault = failures.Fault
pub type Cause = failures.Cause

pub data Options {
  // How many calls and repeats of a loop it may take to make one screen. It keeps a loop that never
  // reaches a prompt from hanging the service.
  max_work: Size = 1_000_000,
}

// Collects a script's declarations.
pub type Builder { globals: List<Variable> = [], definitions: List<Definition> = [] }

pub fn Builder.new() -> Builder { Builder {} }

// Declares a variable that the whole script can use. It starts at `low`.
pub fn Builder.global(edit self, name: Str, low: Int, high: Int) -> Variable {
  @globals.push(Variable { name, low, high })
  Variable { name, low, high }
}

// Defines a subroutine, which main and later subroutines can call. It can use the globals, its
// parameters and its locals. To hand an answer back, it sets a global.
pub fn Builder.subroutine(
  edit self,
  name: Str,
  take parameters: List<Variable> = [],
  take locals: List<Variable> = [],
  take body: List<Step>,
) -> Subroutine {
  @definitions.push(Definition { name, parameters, locals, body })
  Subroutine { name }
}

// Checks the script whose conversations run the steps in `main`.
pub fn Builder.build(self, main: [Step], options: Options = Options {}) -> Script fails Mistake {
  Script { program: compile.compile(@globals, @definitions, main), options }
}

// A script never changes once it's built, so one can serve any number of conversations at once.
pub type Script { program: Program, options: Options }

// What to send to the phone.
pub data Screen { text: Text }

// Begins a conversation, and returns its first screen.
pub fn Script.start(self) -> Screen fails Fault {
  var conversation = Conversation.new(@program), text = ""
  _ = conversation.run(@program, @options.max_work, edit text)
  _ = text.pop()  // The last line needs no newline.
  Screen { text }
}
