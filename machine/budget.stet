// Counts the work of finding a script's longest token, and gives up when there's too much.
//
// A unit is about one word of memory that's written or looked through, so a limit on units is one
// on both time and memory. Counts come from the script alone, and are the same on every machine.

import ../failures { TooHardToMeasure }
import ./code { Address, Program }

// `spent_at` has the work that each instruction has caused.
pub type Budget { limit: Size, spent: Int = 0, spent_at: List<Int> }

pub fn Budget.new(limit: Size, program: Program) -> Budget {
  Budget { limit, spent_at: List.filled(program.code.size, 0) }
}

// The work may run out in any routine, so the failure names the one that has taken the most.
pub fn Budget.spend(edit self, work: Int, address: Address, program: Program)
    fails TooHardToMeasure {
  @spent += work
  @spent_at[address] += work
  if @spent <= @limit { return }

  hardest = program.routines.max_by(routine => @spent_at[routine.first..routine.end].sum())
    else panic("every program has a main")
  fail TooHardToMeasure { max_build_work: @limit, subroutine: hardest.name }
}

// How many words it takes to hold this many bits.
pub fn words_for(bits: Int) -> Int { bits.ceil_div(64) }
