// Runs a conversation.

import ../failures { Cause, Fault }
import ../steps { Operator }
import ./code { Address, Operand, Program }

// `at` is the next instruction to run, and `values` has an item for each of the program's slots.
pub data Conversation { at: Address, values: List<Int> }

pub fn Conversation.new(program: Program) -> Conversation {
  Conversation { at: program.main().entry, values: program.variables.map(each => each.low) }
}

// Runs to the end of the script. Each line that's added to the screen ends in a newline.
pub fn Conversation.run(edit self, program: Program, edit screen: Text) fails Fault {
  loop {
    @at = match program.code[@at] {
      :say(line, next) => {
        line.add_to(edit screen, @values)
        screen.push('\n')
        next
      }
      :compute(operator, left, right, target, next) => {
        @values[target] = apply(operator, @read(left), @read(right)) catch cause {
          fail @fault(program, cause)
        }

        next
      }
      :store(source, target, next) => {
        (value, variable) = (@read(source), program.variables[target])
        if not variable.low <= value <= variable.high {
          fail @fault(program, :out_of_range(variable.name, value))
        }

        @values[target] = value
        next
      }
      :finish => return
    }
  }
}

fn Conversation.read(self, operand: Operand) -> Int {
  match operand {
    :constant(number) => number
    :slot(slot) => @values[slot]
  }
}

fn Conversation.fault(self, program: Program, take cause: Cause) -> Fault {
  Fault { subroutine: program.routine_at(@at).name, cause }
}

fn apply(operator: Operator, left: Int, right: Int) -> Int fails Cause {
  claim never panics

  if operator is :divided_by | :remainder and right == 0 { fail :division_by_zero }
  answer = match operator {
    :plus => left.checked_add(right)
    :minus => left.checked_sub(right)
    :times => left.checked_mul(right)
    :divided_by => left.checked_div(right)
    :remainder => some(if right == -1 { 0 } else { left % right })
  }

  answer else fail :overflow
}
