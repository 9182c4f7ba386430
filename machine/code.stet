// A script in the form that the machine runs.

import bitset { BitSet }
import json { Json }
import xxh
import ../steps { Comparison, Operator, Variable }
import ../tokens/radix { Radix }
import ./prompt { Prompt }
import ./template { Template }

// Raise this when the same program would be packed differently, so that old tokens are refused.
const token_format: u64 = 1

// A position in `Program.code`.
pub type Address = Size

// A position in `Program.variables`, and in a conversation's values. There's no recursion, so each
// local can have a slot of its own.
pub type Slot = Size

pub type Operand = constant(Int) | slot(Slot)

// Each instruction names the ones that can follow it, so the code is also its own flow graph.
pub type Instruction =
  | say(Template, next: Address)
  | compute(Operator, left: Operand, right: Operand, target: Slot, next: Address)
  | store(Operand, target: Slot, next: Address)
  | branch(Comparison, left: Operand, right: Operand, if_true: Address, if_false: Address)

  // Goes back to the top of a loop. No other instruction leads to a higher address.
  | again(top: Address)
  | call(routine: Size, next: Address)
  | prompt(Prompt)
  | leave
  | finish

// A routine's instructions are those from `first` up to `end`.
pub data Routine {
  name: Text,
  entry: Address,
  first: Address,
  end: Address,
  parameters: List<Slot>,
}

// The globals are the first variables. A routine comes after all that it calls, and main is last.
pub data Program {
  variables: List<Variable> = [],
  global_count: Size = 0,
  code: List<Instruction> = [],
  routines: List<Routine> = [],
}

// A program is never saved. It's written out only to be hashed.
Program is Json

pub fn Program.main(self) -> read Routine { @routines[@routines.size - 1] }

pub fn Program.routine_at(self, address: Address) -> read Routine {
  @routines[@routines.partition_point(routine => routine.end <= address)]
}

// The routine that the call at this address goes to, and the address that it returns to.
pub fn Program.call_at(self, address: Address) -> (Size, Address) {
  :call(routine, next) = @code[address] else panic("only a call's address is given")
  (routine, next)
}

pub fn Program.prompt_at(self, address: Address) -> read Prompt {
  :prompt(prompt) = @code[address] else panic("only a prompt's address is given")
  prompt
}

pub fn Program.globals_in(self, slots: BitSet) -> BitSet {
  BitSet.of(slots.iter().filter(slot => slot < @global_count))
}

// How many values a declared variable can have.
pub fn Program.radix_of(self, slot: Slot) -> Radix {
  Radix(i128(@variables[slot].high) - @variables[slot].low + 1)
}

// A hash of everything in the script, including its wording.
pub fn Program.fingerprint(self) -> u64 { xxh.xxh64(json.encode(self), token_format) }

// Whether each slot's value is in its range.
pub spec fn Program.allows(self, values: [Int]) -> Bool {
  values.size == @variables.size
    and every slot, variable in @variables { variable.low <= values[slot] <= variable.high }
}

pub spec fn Program.has_no_empty_range(self) -> Bool {
  every variable in @variables { variable.low <= variable.high }
}

// Whether partial results, which aren't checked, only go to slots that can hold any Int.
pub spec fn Program.computes_only_in_scratch(self) -> Bool {
  every instruction in @code {
    if instruction is :compute(_, _, _, target, _) {
      target < @variables.size
        and @variables[target].low == Int.min_value()
        and @variables[target].high == Int.max_value()
    }
  }
}
