// A script in the form that the machine runs.

import bitset { BitSet }
import json { Json }
import xxh
import ../steps { Comparison, Operator, Variable }
import ../tokens/radix { Radix }
import ./prompt { Prompt, SplitMenu }
import ./screen_limit { Break, ScreenLimit }
import ./template { Template }

// Raise this when the same program would be packed differently, so that old tokens are refused.
const token_format: u64 = 1

// A position in `Program.code`.
pub type Address = Size

// A position in `Program.variables`, and in a conversation's values. There's no recursion, so each
// local can have a slot of its own.
pub type Slot = Size

// Its cases' names are hashed into tokens. See `Program.fingerprint`.
pub type Operand = constant(Int) | slot(Slot)

// Each instruction names the ones that can follow it, so the code is also its own flow graph.
// Its cases' names are hashed into tokens. See `Program.fingerprint`.
pub type Instruction =
  | say(Template, next: Address)
  | compute(Operator, left: Operand, right: Operand, target: Slot, next: Address)
  | store(Operand, target: Slot, next: Address)
  | branch(Comparison, left: Operand, right: Operand, if_true: Address, if_false: Address)

  // Goes back to the top of a loop. Only this and a menu's last page lead to a higher address.
  | again(top: Address)
  | call(routine: Size, next: Address)
  | prompt(Prompt)
  | leave
  | finish

// A routine's instructions are those from `first` up to `end`.
// Its fields' names are hashed into tokens. See `Program.fingerprint`.
pub data Routine {
  name: Text,
  entry: Address,
  first: Address,
  end: Address,
  parameters: List<Slot>,
}

// The globals are the first variables. A routine comes after all that it calls, and main is last.
// Its fields' names are hashed into tokens. See `Program.fingerprint`.
pub data Program {
  variables: List<Variable> = [],
  global_count: Size = 0,
  code: List<Instruction> = [],
  routines: List<Routine> = [],

  // JSON leaves out a none, so this changes the fingerprint only of a script that has a limit.
  screen_limit: ScreenLimit? = none,
}

// A program is never saved. It's written out only to be hashed.
Program is Json

pub fn Program.main(self) -> read Routine { @routines[@routines.size - 1] }

pub fn Program.routine_at(self, address: Address) -> read Routine {
  proved require @is_well_formed() and address < @code.size

  claim never panics
  claim result == @routines.get(@routine_of(address))

  number = @routines.partition_point(routine => routine.end <= address)
  @routines[number]
}

// The routine that the call at this address goes to, and the address that it returns to.
pub fn Program.call_at(self, address: Address) -> (Size, Address) {
  :call(routine, next) = @code[address] else panic("only a call's address is given")
  (routine, next)
}

pub fn Program.prompt_at(self, address: Address) -> read Prompt {
  :prompt(prompt) = @code[address] else panic("only a prompt's address is given")
  prompt
}

pub fn Program.split_menu_at(self, last_page: Address) -> read SplitMenu {
  :last_page(_, menu) =
    @prompt_at(last_page).expects else panic("only a last page's address is given")
  menu.value
}

pub fn Program.globals_in(self, slots: BitSet) -> BitSet {
  claim every slot: Int {
    result.has(slot) == (slot < @global_count and slots.has(slot))
  }

  BitSet.of(slots.list().filter(slot => slot < @global_count))
}

// The slots that aren't globals, in order.
pub fn Program.locals_in(self, slots: BitSet) -> List<Slot> {
  claim every slot: Int {
    (any local in result { local == slot }) == (slot >= @global_count and slots.has(slot))
  }

  claim every at in 1..result.size { result[at - 1] < result[at] }
  claim @can_pack(result)

  locals = slots.list().filter(slot => slot >= @global_count)

  // A scratch slot has too many values for a digit. It's better to find that out now than later.
  for slot in locals {
    Variable { low, high, .. } = @variables[slot]
    if low == Int.min_value() and high == Int.max_value() {
      panic("no calculation spans a call or a prompt")
    }
  }

  locals
}

// How many values a declared variable can have.
pub fn Program.radix_of(self, slot: Slot) -> Radix {
  claim result == @range_size(slot)

  Radix(i128(@variables[slot].high) - @variables[slot].low + 1)
}

// A hash of everything in the script, including its wording. Each token's check depends on it.
//
// It's a hash of the program's JSON, so it also covers the name of each field and case of every
// type inside a Program, and the order of the fields and of a case's values. Changing one of those,
// or adding a field, would end the conversations that are in progress when a service is upgraded.
//
// To rename one safely, keep its old name in JSON, as Break does in screen_limit.stet.
// A new field is safe if it's none in every script that could be built before, and a new case is
// safe too. code.tests spells out every name, so add it there.
pub fn Program.fingerprint(self) -> u64 { xxh.xxh64(json.encode(self), token_format) }

// Whether each slot's value is in its range.
pub spec fn Program.allows(self, values: [Int]) -> Bool {
  template.are_in_range(values, @variables)
}

// What the compiler guarantees, and the rest of the machine relies on.
pub spec fn Program.is_well_formed(self) -> Bool {
  @has_valid_ranges()
    and @has_valid_routines()
    and (every instruction in @code { @has_menu_for(instruction) })
    and @routines.size > 0
    and @finished_size() == @code.size
    and every address in @routines[@routines.size - 1].first..@code.size {
      @code[address] is not :leave
    }
}

pub spec fn Program.has_valid_ranges(self) -> Bool {
  @global_count <= @variables.size
    and (every variable in @variables { variable.low <= variable.high })
    and every slot in 0..@global_count { not is_scratch(@variables[slot]) }
}

pub spec fn Program.has_valid_routines(self) -> Bool {
  every number, routine in @routines {
    routine.first == (if number == 0 { 0 } else { @routines[number - 1].end })
      and routine.first <= routine.entry < routine.end <= @code.size
      and (every earlier in 0..number { @routines[earlier].end <= routine.first })
      and every address in routine.first..routine.end {
        @code[address].is_valid(routine.first, address, routine.end, number, @variables)
      }
  }
}

// The number of the routine that has this address.
pub spec fn Program.routine_of(self, address: Int) -> Int {
  opaque

  @routines.find_where(routine => address < routine.end) else @routines.size
}

// Where a call returns to, or where a prompt's reply is handled. A pause is never shown again.
pub spec fn Program.resumes_at(self, address: Int) -> Int {
  match @code.get(address) {
    some(:call(_, next) | :prompt(Prompt { expects: :anything(next), .. })) => next
    else => address
  }
}

// Whether this instruction, if it's a page, can find its menu.
pub spec fn Program.has_menu_for(self, instruction: Instruction) -> Bool {
  if instruction is :prompt(Prompt { expects: :page(_, last_page), .. }) {
    @code.get(last_page) is some(:prompt(Prompt { expects: :last_page(_, _), .. }))
  }
}

// The menu that has a page at this address.
pub spec fn Program.menu_of_page(self, address: Int) -> SplitMenu? {
  some(:prompt(page)) = @code.get(address) else return none
  holder = if page.expects is :page(_, last_page) { last_page } else { address }
  some(:prompt(Prompt { expects: :last_page(_, menu), .. })) = @code.get(holder) else return none
  menu.value
}

pub spec fn Program.range_size(self, slot: Int) -> Int {
  claim result >= 1

  variable = @variables.get(slot) else return 1
  max(variable.high - variable.low + 1, 1)
}

// How many combinations of values these slots can have.
pub spec fn Program.combinations(self, slots: [Slot]) -> Int {
  claim result >= 1

  last = slots.last() else return 1
  @combinations(slots[..slots.size - 1]) * @range_size(last)
}

pub spec fn Program.can_pack(self, slots: [Slot]) -> Bool {
  every slot in slots { slot < @variables.size and not is_scratch(@variables[slot]) }
}

// How much of the code belongs to a routine.
pub spec fn Program.finished_size(self) -> Int { @routines.last()?.end else 0 }

// Whether this can be the instruction at `at`, in the routine with this number and these addresses.
pub spec fn Instruction.is_valid(
  self,
  first: Int,
  at: Int,
  end: Int,
  number: Int,
  variables: [Variable],
) -> Bool {
  slots = variables.size
  match self {
    :say(line, next) => line.shows_only_below(slots) and first <= next < at

    // A partial result isn't checked, so it has to go where any Int can.
    :compute(_, left, right, target, next) => {
      left.is_below(slots)
        and right.is_below(slots)
        and target < slots
        and is_scratch(variables[target])
        and first <= next < at
    }
    :store(source, target, next) => source.is_below(slots) and target < slots and first <= next < at
    :branch(_, left, right, if_true, if_false) => {
      left.is_below(slots)
        and right.is_below(slots)
        and first <= if_true < at
        and first <= if_false < at
    }
    :again(top) => first <= top < end
    :call(routine, next) => routine < number and first <= next < at
    :prompt(prompt) =>
      prompt.shows_only_below(slots) and prompt.expects.is_valid(first, at, end, slots)
    :leave | :finish => true
  }
}

// The instructions of the same routine that can come next. A page gets to its menu's choices by way
// of the last page.
pub spec fn Instruction.successors(self) -> [Address] {
  match self {
    :say(_, next)
      | :compute(_, _, _, _, next)
      | :store(_, _, next)
      | :again(next)
      | :call(_, next) => [next]
    :branch(_, _, _, if_true, if_false) => [if_true, if_false]
    :prompt(prompt) => match prompt.expects {
      :anything(next) | :number(_, next) | :more(Break { next, .. }) => [next]
      :choice(branches) => branches.map(branch => branch.next)
      :page(next_page, last_page) => [next_page, last_page]
      :last_page(first_page, menu) => menu.value.branches.map(branch => branch.next) + [first_page]
    }
    :leave | :finish => []
  }
}

pub spec fn Instruction.reads(self, slot: Int) -> Bool {
  match self {
    :say(line, _) => line.shows(slot)
    :compute(_, left, right, _, _) | :branch(_, left, right, _, _) =>
      left.is_slot(slot) or right.is_slot(slot)
    :store(source, _, _) => source.is_slot(slot)
    :prompt(prompt) => prompt.shows(slot)
    :again(_) | :call(_, _) | :leave | :finish => false
  }
}

pub spec fn Instruction.writes(self, slot: Int) -> Bool {
  match self {
    :compute(_, _, _, target, _) | :store(_, target, _) => target == slot
    :prompt(prompt) => prompt.expects is :number(target, _) and target == slot
    else => false
  }
}

pub spec fn Operand.is_slot(self, slot: Int) -> Bool { self is :slot(own) and own == slot }

pub spec fn Operand.is_below(self, slots: Int) -> Bool {
  if self is :slot(slot) { slot < slots }
}

pub spec fn is_scratch(variable: Variable) -> Bool {
  variable.low == Int.min_value() and variable.high == Int.max_value()
}

pub spec fn Program.is_valid_at(self, address: Int) -> Bool {
  number = @routine_of(address)
  routine = @routines.get(number) else return false
  routine.first <= address < routine.end <= @code.size
    and @code[address].is_valid(routine.first, address, routine.end, number, @variables)
}

pub proof fn instruction_is_valid(program: Program, address: Int) {
  require program.is_well_formed() and 0 <= address < program.code.size

  claim program.is_valid_at(address)
}

pub proof fn page_has_its_menu(program: Program, address: Int) {
  require program.is_well_formed() and 0 <= address < program.code.size

  claim if program.code[address] is :prompt(Prompt { expects: :page(_, last_page), .. }) {
    program.has_menu_for(program.code[address]) and program.is_valid_at(last_page)
  }
}

// A routine's addresses are its alone.
pub proof fn routine_has(program: Program, number: Int, address: Int) {
  require program.is_well_formed() and 0 <= number < program.routines.size
  require program.routines[number].first <= address < program.routines[number].end

  claim program.routine_of(address) == number and program.is_valid_at(address)
}
