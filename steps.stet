// The calls that a script is made from. Each returns plain data, so your own functions can put
// them together. Nothing is checked or run until `Builder.build`.

pub module

// A whole number from `low` to `high`, inclusive. It starts at `low`.
pub data Variable { name: Text, low: Int, high: Int }

pub type Operator = plus | minus | times | divided_by | remainder

// A number that's worked out as the script runs.
pub type Value = constant(Int) | variable(Variable) | computed(Operator, Value, Value)

// An Int, a Variable or a Value. Any of them can go wherever a script needs a number.
pub trait Numeric { value(take self) -> Value }

pub Int is Numeric {
  fn value(take self) -> Value { :constant(self) }
}

pub Variable is Numeric {
  fn value(take self) -> Value { :variable(self) }
}

pub Value is Numeric {
  fn value(take self) -> Value { self }
}

pub fn Numeric.plus(take self, take other: any Numeric) -> Value {
  :computed(:plus, @value(), other.value())
}

pub fn Numeric.minus(take self, take other: any Numeric) -> Value {
  :computed(:minus, @value(), other.value())
}

pub fn Numeric.times(take self, take other: any Numeric) -> Value {
  :computed(:times, @value(), other.value())
}

// Rounds toward zero.
pub fn Numeric.divided_by(take self, take other: any Numeric) -> Value {
  :computed(:divided_by, @value(), other.value())
}

// Has the sign of the number that's divided.
pub fn Numeric.remainder(take self, take other: any Numeric) -> Value {
  :computed(:remainder, @value(), other.value())
}

pub type Step = say(Text) | set(Variable, Value)

// Adds a line to the screen. In any text of a script, <score> stands for the value of the variable
// named score, and << for a plain <.
pub fn say(text: Str) -> Step { :say(text) }

// A value outside the variable's range is a fault, which ends the conversation.
pub fn set(variable: Variable, take value: any Numeric) -> Step { :set(variable, value.value()) }
