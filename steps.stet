// The calls that a script is made from. Each returns plain data, so your own functions can put
// them together. Nothing is checked or run until `Builder.build`.
//
// If you work on this package: the names of Variable's fields, and of the cases of Operator and
// Comparison, are hashed into tokens. See `Program.fingerprint` in machine/code.stet.

pub module

// A whole number from `low` to `high`, inclusive. It starts at `low`.
// Its fields' names are hashed into tokens.
pub data Variable { name: Text, low: Int, high: Int }

// Makes a variable for a subroutine to list among its parameters or locals. One that the whole
// script can use comes from `Builder.global`.
pub fn local(name: Str, low: Int, high: Int) -> Variable { Variable { name, low, high } }

// Its cases' names are hashed into tokens.
pub type Operator = plus | minus | times | divided_by | remainder

// A number that's worked out as the script runs.
pub type Value = constant(Int) | variable(Variable) | computed(Operator, Value, Value)

// An Int, a Variable or a Value. Any of them can go wherever a script needs a number.
pub trait Numeric { value(take self) -> Value }

pub Int is Numeric {
  fn value(take self) -> Value { :constant(self) }
}

pub Variable is Numeric {
  fn value(take self) -> Value { :variable(self) }
}

pub Value is Numeric {
  fn value(take self) -> Value { self }
}

pub fn Numeric.plus(take self, take other: any Numeric) -> Value {
  :computed(:plus, @value(), other.value())
}

pub fn Numeric.minus(take self, take other: any Numeric) -> Value {
  :computed(:minus, @value(), other.value())
}

pub fn Numeric.times(take self, take other: any Numeric) -> Value {
  :computed(:times, @value(), other.value())
}

// Rounds toward zero.
pub fn Numeric.divided_by(take self, take other: any Numeric) -> Value {
  :computed(:divided_by, @value(), other.value())
}

// Has the sign of the number that's divided.
pub fn Numeric.remainder(take self, take other: any Numeric) -> Value {
  :computed(:remainder, @value(), other.value())
}

// Its cases' names are hashed into tokens.
pub type Comparison = equal | unequal | below | at_most | above | at_least

pub type Condition =
  | compare(Comparison, Value, Value)
  | all_of(List<Condition>)
  | any_of(List<Condition>)
  | none_of(List<Condition>)

pub fn Numeric.equals(take self, take other: any Numeric) -> Condition {
  :compare(:equal, @value(), other.value())
}

pub fn Numeric.differs_from(take self, take other: any Numeric) -> Condition {
  :compare(:unequal, @value(), other.value())
}

pub fn Numeric.is_below(take self, take other: any Numeric) -> Condition {
  :compare(:below, @value(), other.value())
}

pub fn Numeric.is_at_most(take self, take other: any Numeric) -> Condition {
  :compare(:at_most, @value(), other.value())
}

pub fn Numeric.is_above(take self, take other: any Numeric) -> Condition {
  :compare(:above, @value(), other.value())
}

pub fn Numeric.is_at_least(take self, take other: any Numeric) -> Condition {
  :compare(:at_least, @value(), other.value())
}

// These three test their conditions in order, and stop once the answer is known.
pub fn all_of(take conditions: List<Condition>) -> Condition { :all_of(conditions) }
pub fn any_of(take conditions: List<Condition>) -> Condition { :any_of(conditions) }
pub fn none_of(take conditions: List<Condition>) -> Condition { :none_of(conditions) }

// What `Builder.subroutine` returns.
pub data Subroutine { name: Text }

// One line of a menu, and the steps that run if it's picked.
pub data Choice { label: Text, body: List<Step> }

pub type Step =
  | say(Text)
  | set(Variable, Value)
  | pause(Text)
  | ask(Variable, question: Text)
  | menu(question: Text, List<Choice>)
  | when(Condition, then: List<Step>, otherwise: List<Step>)
  | repeat(List<Step>)
  | exit_loop
  | call(Subroutine, arguments: List<Value>)
  | leave
  | finish

// Adds a line to the screen. In any text of a script, <score> stands for the value of the variable
// named score, and << for a plain <.
pub fn say(text: Str) -> Step { :say(text) }

// A value outside the variable's range is a fault, which ends the conversation.
pub fn set(variable: Variable, take value: any Numeric) -> Step { :set(variable, value.value()) }

// Sends the screen with this text at its end, and goes on after any reply.
pub fn pause(text: Str) -> Step { :pause(text) }

// Sends the screen, and stores the reply in the variable. The question is asked again until the
// reply is a number in the variable's range. Closing marks, as in "18.", are ignored.
pub fn ask(variable: Variable, question: Str) -> Step { :ask(variable, question) }

// Sends the screen with the choices numbered from 1, and runs the one that's picked. The menu is
// shown again until the reply is a choice's number or its label. Closing marks, as in "1." or
// "Yes!", are ignored.
//
// A label can't read as another choice's number, or the same as another label. If the menu is split
// into pages, 0 and the More label turn the page, so a label can't read as either of those.
pub fn menu(question: Str, take choices: List<Choice>) -> Step { :menu(question, choices) }

pub fn choice(label: Str, take body: List<Step> = []) -> Choice { Choice { label, body } }

pub fn when(
  take condition: Condition,
  take then: List<Step>,
  take otherwise: List<Step> = [],
) -> Step {
  :when(condition, then, otherwise)
}

// Runs the steps again and again, until one of them leaves the loop.
pub fn repeat(take body: List<Step>) -> Step { :repeat(body) }

pub fn repeat_while(take condition: Condition, take body: List<Step>) -> Step {
  repeat([when(condition, body, otherwise: [exit_loop()])])
}

// Leaves the innermost loop.
pub fn exit_loop() -> Step { :exit_loop }

// Each argument is copied to a parameter, and has to be in its range. To pass an Int or a Variable,
// write `3.value()` or `age.value()`.
pub fn call(subroutine: Subroutine, take arguments: List<Value> = []) -> Step {
  :call(subroutine, arguments)
}

// Returns from the subroutine before its last step. In main, it ends the conversation.
pub fn leave() -> Step { :leave }

// Ends the conversation, from any depth of calls.
pub fn finish() -> Step { :finish }
