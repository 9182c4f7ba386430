// Runs a conversation.

import ../failures { Cause, Fault }
import ../steps { Comparison, Operator }
import ./code { Address, Operand, Program }
import ./meaning { Ending, State, Trouble, exact_answer }
import ./replies

pub data Conversation {
  // The next instruction to run.
  at: Address,

  // The calls that haven't returned, outermost first.
  calls: List<Address> = [],

  // There's one for each of the program's slots.
  values: List<Int>,
}

pub fn Conversation.new(program: Program) -> Conversation {
  proved require program.is_well_formed()

  claim never panics
  claim program.allows(result.values) and result.state() == meaning.start(program)

  Conversation { at: program.main().entry, values: program.variables.map(each => each.low) }
}

pub type Stop = waiting | finished

// Gives a reply to a conversation that's waiting, and returns whether it was an answer.
pub fn Conversation.answer(edit self, program: Program, reply: Str) -> Bool {
  proved require program.is_well_formed() and program.allows(@values)
  proved require program.code.get(@at) is some(:prompt(_))

  claim never panics
  claim program.allows(@values)
  claim result or self == old self
  claim match meaning.answered(program, (old self).state(), reply) {
    some(next) => result and @state() == next
    none => not result
  }

  proof code.instruction_is_valid(program, @at)
  @at = replies.accept(program.prompt_at(@at), reply, @at, program, edit @values) else return false
  true
}

// Runs until it has shown a prompt, or the script ends. Each line on the screen ends in a newline.
pub fn Conversation.run(edit self, program: Program, max_work: Size, edit screen: Text) -> Stop
    fails Fault {
  proved require program.is_well_formed() and program.allows(@values)

  spec meant = meaning.outcome(program, max_work, (old self).state(), 0, 0, old screen)

  proved require meant.ending is not :stuck

  claim never panics
  claim terminates
  claim program.allows(@values)
  claim if succeeds {
    screen == meant.screen
      and meant.ending == if result is :waiting { :waiting(@state()) } else { :finished }
  }

  claim if fails Fault(fault) { is_reported_as(program, meant.ending, fault) }

  // However the run ends, only the last instruction's text can take the screen past max_work.
  claim screen.size - (old screen).size <= max_work + meaning.shown(program, @state()).size

  // `used` is the room that the screen's lines take, with their variables at their widest.
  var work_left = max_work, used = 0
  loop {
    invariant program.allows(@values)
    invariant meaning.outcome(program, max_work, @state(), max_work - work_left, used, screen)
      == meant
    invariant screen.size - (old screen).size <= max_work - work_left

    // Each instruction uses up some work, so max_work limits how many are run. Passing over a break
    // is free, or a screen limit could make a script run out of work.
    decreases (work_left, @at)

    proof code.instruction_is_valid(program, @at)
    earlier_size = screen.size
    following = match program.code[@at] {
      :say(line, next) => {
        line.add_to(edit screen, @values)
        screen.push('\n')
        next
      }
      :compute(operator, left, right, target, next) => {
        @values[target] = apply(operator, @read(left), @read(right)) catch cause {
          fail @fault(program, cause)
        }

        next
      }
      :store(source, target, next) => {
        (value, variable) = (@read(source), program.variables[target])
        if not variable.low <= value <= variable.high {
          fail @fault(program, :out_of_range(variable.name, value))
        }

        @values[target] = value
        next
      }
      :branch(comparison, left, right, if_true, if_false) => {
        if holds(comparison, @read(left), @read(right)) { if_true } else { if_false }
      }
      :again(top) => top
      :call(routine, _) => {
        @calls.push(@at)
        program.routines[routine].entry
      }
      :prompt(prompt) => {
        if prompt.expects is :more(check) and check.has_room_after(used) {
          used += check.room
          @at = check.next
          continue
        }

        prompt.add_to(edit screen, @values)
        return :waiting
      }
      :leave => program.call_at(@calls.pop() else panic("main has no leave instruction")).1
      :finish => return :finished
    }

    work = max(screen.size - earlier_size, 1)
    work_left = Size.of(work_left - work) else fail @fault(program, :too_much_work(max_work))
    @at = following
  }
}

fn Conversation.read(self, operand: Operand) -> Int {
  match operand {
    :constant(number) => number
    :slot(slot) => @values[slot]
  }
}

fn Conversation.fault(self, program: Program, take cause: Cause) -> Fault {
  proved require program.is_well_formed() and @at < program.code.size

  Fault { subroutine: program.routine_at(@at).name, cause }
}

fn apply(operator: Operator, left: Int, right: Int) -> Int fails Cause {
  spec exact = exact_answer(operator, left, right)

  claim never panics
  claim if exact is some(n) and Int.min_value() <= n <= Int.max_value() {
    succeeds and result == n
  } else if exact is none {
    fails :division_by_zero
  } else {
    fails :overflow
  }

  if operator is :divided_by | :remainder and right == 0 { fail :division_by_zero }
  answer = match operator {
    :plus => left.checked_add(right)
    :minus => left.checked_sub(right)
    :times => left.checked_mul(right)
    :divided_by => left.checked_div(right)
    :remainder => some(if right == -1 { 0 } else { left % right })
  }

  answer else fail :overflow
}

fn holds(comparison: Comparison, left: Int, right: Int) -> Bool {
  match comparison {
    :equal => left == right
    :unequal => left != right
    :below => left < right
    :at_most => left <= right
    :above => left > right
    :at_least => left >= right
  }
}

// The rest of this file is only for the proofs.

pub spec fn Conversation.state(self) -> State { State { at: @at, calls: @calls, values: @values } }

// Whether the plain machine ends with just this fault.
pub spec fn is_reported_as(program: Program, ending: Ending, fault: Fault) -> Bool {
  trouble: Trouble = match fault.cause {
    :out_of_range(variable, value) => :out_of_range(variable.bytes, value)
    :overflow => :overflow
    :division_by_zero => :division_by_zero
    :too_much_work(max_work) => :too_much_work(max_work)
  }

  ending is :faulted(at, meant)
    and meant == trouble
    and program.routines.get(program.routine_of(at))?.name == fault.subroutine
}
