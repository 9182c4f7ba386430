// Runs a conversation.

import ../failures { Cause, Fault }
import ../steps { Comparison, Operator }
import ./code { Address, Operand, Program }

pub data Conversation {
  // The next instruction to run.
  at: Address,

  // The calls that haven't returned, outermost first.
  calls: List<Address> = [],

  // There's one for each of the program's slots.
  values: List<Int>,
}

pub fn Conversation.new(program: Program) -> Conversation {
  proved require program.is_well_formed()

  claim program.allows(result.values)

  Conversation { at: program.main().entry, values: program.variables.map(each => each.low) }
}

pub type Stop = waiting | finished

// Gives a reply to a conversation that's waiting, and returns whether it was an answer.
pub fn Conversation.answer(edit self, program: Program, reply: Str) -> Bool {
  proved require program.is_well_formed() and program.allows(@values)

  claim program.allows(@values)
  claim result or self == old self

  proof if @at < program.code.size { code.instruction_is_valid(program, @at) }
  @at = program.prompt_at(@at).accept(reply, program.variables, edit @values) else return false
  true
}

// Runs until it has shown a prompt, or the script ends. Each line on the screen ends in a newline.
pub fn Conversation.run(edit self, program: Program, max_work: Size, edit screen: Text) -> Stop
    fails Fault {
  proved require program.is_well_formed() and program.allows(@values)

  claim program.allows(@values)

  var work_left = max_work
  loop {
    proof if @at < program.code.size { code.instruction_is_valid(program, @at) }
    @at = match program.code[@at] {
      :say(line, next) => {
        line.add_to(edit screen, @values)
        screen.push('\n')
        next
      }
      :compute(operator, left, right, target, next) => {
        @values[target] = apply(operator, @read(left), @read(right)) catch cause {
          fail @fault(program, cause)
        }

        next
      }
      :store(source, target, next) => {
        (value, variable) = (@read(source), program.variables[target])
        if not variable.low <= value <= variable.high {
          fail @fault(program, :out_of_range(variable.name, value))
        }

        @values[target] = value
        next
      }
      :branch(comparison, left, right, if_true, if_false) => {
        if holds(comparison, @read(left), @read(right)) { if_true } else { if_false }
      }
      :again(top) => {
        work_left = Size.of(work_left - 1) else fail @fault(program, :too_much_work(max_work))
        top
      }
      :call(routine, _) => {
        work_left = Size.of(work_left - 1) else fail @fault(program, :too_much_work(max_work))
        @calls.push(@at)
        program.routines[routine].entry
      }
      :prompt(prompt) => {
        prompt.add_to(edit screen, @values)
        return :waiting
      }
      :leave => program.call_at(@calls.pop() else panic("main has no leave instruction")).1
      :finish => return :finished
    }
  }
}

fn Conversation.read(self, operand: Operand) -> Int {
  match operand {
    :constant(number) => number
    :slot(slot) => @values[slot]
  }
}

fn Conversation.fault(self, program: Program, take cause: Cause) -> Fault {
  Fault { subroutine: program.routine_at(@at).name, cause }
}

fn apply(operator: Operator, left: Int, right: Int) -> Int fails Cause {
  spec exact = exact_answer(operator, left, right)

  claim never panics
  claim if exact is some(n) and Int.min_value() <= n <= Int.max_value() {
    succeeds and result == n
  } else {
    fails
  }

  if operator is :divided_by | :remainder and right == 0 { fail :division_by_zero }
  answer = match operator {
    :plus => left.checked_add(right)
    :minus => left.checked_sub(right)
    :times => left.checked_mul(right)
    :divided_by => left.checked_div(right)
    :remainder => some(if right == -1 { 0 } else { left % right })
  }

  answer else fail :overflow
}

spec fn exact_answer(operator: Operator, left: Int, right: Int) -> Int? {
  match operator {
    :plus => left + right
    :minus => left - right
    :times => left * right
    :divided_by => if right == 0 { none } else { left / right }
    :remainder => if right == 0 { none } else { left % right }
  }
}

fn holds(comparison: Comparison, left: Int, right: Int) -> Bool {
  match comparison {
    :equal => left == right
    :unequal => left != right
    :below => left < right
    :at_most => left <= right
    :above => left > right
    :at_least => left >= right
  }
}
