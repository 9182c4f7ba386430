// What a program means: a plain machine that keeps its whole state, and knows nothing of tokens.
// It's only for the proofs, which compare the real machine with it, so it shares none of its code.

import ../steps { Comparison, Operator }
import ./code { Address, Operand, Program }
import ./marks { unmarked }
import ./replies { address_meant, choice_meant }
import ./screen_limit { Break }
import ./wording { number_meant }

pub spec data State { at: Int, calls: List<Address>, values: List<Int> }

pub spec type Trouble =
  | out_of_range(variable: List<u8>, value: Int)
  | overflow
  | division_by_zero
  | too_much_work(max_work: Int)

// A machine is stuck if it can't go on, as when it leaves a routine that nothing called.
pub spec type Ending = waiting(State) | finished | faulted(at: Int, Trouble) | stuck
pub spec type Move = moved(State) | ended(Ending)
pub spec data Outcome { screen: List<u8>, ending: Ending }

pub spec fn start(program: Program) -> State {
  State {
    at: program.routines.last()?.entry else 0,
    calls: [],
    values: program.variables.map(variable => variable.low),
  }
}

// The state once the prompt has had this reply, or none if the reply isn't an answer.
pub spec fn answered(program: Program, state: State, reply: [u8]) -> State? {
  if not state.fits(program) { return none }
  :prompt(prompt) = program.code[state.at] else return none
  match prompt.expects {
    :anything(next) => State { ..state, at: next }
    :number(target, next) => {
      variable = program.variables[target]
      state.writing(target, try number_meant(unmarked(reply), variable.low, variable.high), next)
    }
    :choice(branches) => State {
      ..state,
      at: branches[try choice_meant(reply, branches, state.values)].next,
    }
    :more(_) => state
    :page(next_page, _) | :last_page(next_page, _) => {
      menu = try program.menu_of_page(state.at)
      State { ..state, at: try address_meant(reply, menu, next_page, state.values) }
    }
  }
}

// Runs to the next prompt or the end, once `screen` has been shown and `work` has been done.
// `used` is how much of the screen limit those lines count for.
pub spec fn outcome(
  program: Program,
  max_work: Int,
  state: State,
  work: Int,
  used: Int,
  screen: [u8],
) -> Outcome {
  decreases (max(max_work - work, 0), max(state.at, 0))

  if not state.fits(program) { return Outcome { screen, ending: :stuck } }
  if needless_break(program, state, used) is some(Break { room, next, .. }) {
    return outcome(program, max_work, State { ..state, at: next }, work, used + room, screen)
  }

  (longer, done) = (screen + shown(program, state), work + cost(program, state))
  match step(program, state) {
    :moved(next) if done <= max_work => outcome(program, max_work, next, done, used, longer)
    :moved(_) => Outcome { screen: longer, ending: :faulted(state.at, :too_much_work(max_work)) }
    :ended(ending) => Outcome { screen: longer, ending }
  }
}

// The break that's next, if the screen has room for what follows it.
pub spec fn needless_break(program: Program, state: State, used: Int) -> Break? {
  some(:prompt(prompt)) = program.code.get(state.at) else return none
  :more(found) = prompt.expects else return none
  if used + found.room - 1 <= found.usable_width { found } else { none }
}

// The work that it takes to get past the next instruction.
pub spec fn cost(program: Program, state: State) -> Int { max(shown(program, state).size, 1) }

// What the next instruction adds to the screen.
pub spec fn shown(program: Program, state: State) -> [u8] {
  match program.code.get(state.at) {
    some(:say(line, _)) => line.shown(state.values) + "\n"
    some(:prompt(prompt)) => prompt.shown(state.values)
    else => []
  }
}

pub spec fn step(program: Program, state: State) -> Move {
  require state.fits(program)

  match program.code[state.at] {
    :say(_, next) | :again(next) => :moved(State { ..state, at: next })
    :compute(operator, left, right, target, next) => {
      match exact_answer(operator, state.read(left), state.read(right)) {
        some(n) if Int.min_value() <= n <= Int.max_value() => :moved(state.writing(target, n, next))
        some(_) => :ended(:faulted(state.at, :overflow))
        none => :ended(:faulted(state.at, :division_by_zero))
      }
    }
    :store(source, target, next) => {
      (value, variable) = (state.read(source), program.variables[target])
      if variable.low <= value <= variable.high {
        return :moved(state.writing(target, value, next))
      }

      :ended(:faulted(state.at, :out_of_range(variable.name.bytes, value)))
    }
    :branch(comparison, left, right, if_true, if_false) => {
      is_true = compares(comparison, state.read(left), state.read(right))
      :moved(State { ..state, at: if is_true { if_true } else { if_false } })
    }
    :call(routine, _) => :moved(State {
      ..state,
      at: program.routines[routine].entry,
      calls: state.calls + [state.at],
    })
    :prompt(_) => :ended(:waiting(state))
    :leave => {
      call = state.calls.last() else return :ended(:stuck)
      some(:call(_, next)) = program.code.get(call) else return :ended(:stuck)
      :moved(State { ..state, at: next, calls: state.calls[..state.calls.size - 1] })
    }
    :finish => :ended(:finished)
  }
}

// Whether it's at a valid instruction, with each variable in its range.
pub spec fn State.fits(self, program: Program) -> Bool {
  program.is_valid_at(@at) and program.allows(@values)
}

pub spec fn State.read(self, operand: Operand) -> Int {
  match operand {
    :constant(number) => number
    :slot(slot) => @values.get(slot) else 0
  }
}

pub spec fn State.writing(self, slot: Int, value: Int, next: Int) -> State {
  require 0 <= slot < @values.size

  State { at: next, calls: @calls, values: @values.with_item_at(slot, value) }
}

pub spec fn exact_answer(operator: Operator, left: Int, right: Int) -> Int? {
  match operator {
    :plus => left + right
    :minus => left - right
    :times => left * right
    :divided_by => if right == 0 { none } else { left / right }
    :remainder => if right == 0 { none } else { left % right }
  }
}

pub spec fn compares(comparison: Comparison, left: Int, right: Int) -> Bool {
  (left < right and comparison is :below | :at_most | :unequal)
    or (left == right and comparison is :equal | :at_most | :at_least)
    or (left > right and comparison is :above | :at_least | :unequal)
}

// No step and no reply takes a variable out of its range, or leads outside the code.
pub proof fn step_fits(program: Program, state: State) {
  require program.is_well_formed() and state.fits(program)

  claim if step(program, state) is :moved(next) { next.fits(program) }

  if state.calls.last() is some(call) and call < program.code.size {
    code.instruction_is_valid(program, call)
  }
}

pub proof fn answer_fits(program: Program, state: State, reply: [u8]) {
  require program.is_well_formed()

  claim if answered(program, state, reply) is some(next) { next.fits(program) }
}

pub spec fn is_whole_lines(screen: [u8]) -> Bool { screen.size == 0 or screen.last() == '\n' }

pub proof fn shows_whole_lines(
  program: Program,
  max_work: Int,
  state: State,
  work: Int,
  used: Int,
  screen: [u8],
) {
  require is_whole_lines(screen)
  decreases (max(max_work - work, 0), max(state.at, 0))

  claim is_whole_lines(outcome(program, max_work, state, work, used, screen).screen)

  if state.fits(program) {
    done = work + cost(program, state)
    if needless_break(program, state, used) is some(Break { room, next, .. }) {
      shows_whole_lines(program, max_work, State { ..state, at: next }, work, used + room, screen)
    } else if done <= max_work and step(program, state) is :moved(next) {
      shows_whole_lines(program, max_work, next, done, used, screen + shown(program, state))
    }
  }
}
