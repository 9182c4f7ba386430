// What it means for outlooks to be safe, which is that they miss no path, and to be the least
// that are safe, which is that they allow for nothing else.

part of liveness

// Whether some path returns with the slot's value still in place, for a caller to read.
pub spec fn Outlook.keeps(self, slot: Int) -> Bool {
  @overwrites is some(globals) and not globals.has(slot)
}

pub spec fn Liveness.is_safe(self, program: Program) -> Bool {
  @is_safe_before(program, program.routines.size)
}

pub spec fn Liveness.is_least(self, program: Program) -> Bool {
  every other: Liveness {
    if other.is_safe(program) {
      every address in 0..@outlooks.size { @outlooks[address].is_within(other.outlook(address)) }
    }
  }
}

spec fn Outlook.is_within(self, other: Outlook) -> Bool {
  opaque

  (if @can_return() { other.can_return() })
    and (every slot: Int {
      if @reads.has(slot) { other.reads.has(slot) }
    })
    and every slot: Int {
      if @keeps(slot) { other.keeps(slot) }
    }
}

spec fn Liveness.is_safe_before(self, program: Program, routines: Int) -> Bool {
  0 <= routines <= program.routines.size
    and @outlooks.size == program.code.size
    and @summaries.size == routines
    and @global_count == program.global_count
    and @has_summaries_of_entries(program)
    and @keeps_main_from_returning(program)
    and @overwrites_only_globals()
    and @is_safe_in(program, 0, if routines == 0 { 0 } else { program.routines[routines - 1].end })
}

spec fn Liveness.has_summaries_of_entries(self, program: Program) -> Bool {
  @summaries.size <= program.routines.size and every number, summary in @summaries {
    identical(summary, @outlook(program.routines[number].entry))
  }
}

spec fn Liveness.keeps_main_from_returning(self, program: Program) -> Bool {
  every address in (program.routines.last()?.first else 0)..@outlooks.size {
    not @outlooks[address].can_return()
  }
}

spec fn Liveness.overwrites_only_globals(self) -> Bool {
  every outlook in @outlooks {
    every slot: Int {
      if outlook.can_return() and not 0 <= slot < @global_count { outlook.keeps(slot) }
    }
  }
}

spec fn Liveness.has_only_changed(self, earlier: Liveness, first: Int, end: Int) -> Bool {
  @outlooks.size == earlier.outlooks.size
    and @global_count == earlier.global_count
    and identical(@summaries, earlier.summaries)
    and every address in 0..@outlooks.size {
      first <= address < end or identical(@outlooks[address], earlier.outlooks[address])
    }
}

spec fn Liveness.is_safe_in(self, program: Program, first: Int, end: Int) -> Bool {
  every address in first..end { @is_safe_at(program, address) }
}

pub spec fn Liveness.is_safe_at(self, program: Program, address: Int) -> Bool {
  opaque

  if not 0 <= address < @outlooks.size == program.code.size { return false }
  (outlook, instruction) = (@outlooks[address], program.code[address])
  (if @returns_from(instruction) { outlook.can_return() })
    and (every slot: Int {
      if @reads_from(instruction, slot) { outlook.reads.has(slot) }
    })
    and every slot: Int {
      if @keeps_from(instruction, slot) { outlook.keeps(slot) }
    }
}

// These three are the rules. Each says what can happen from an instruction on, given the outlooks
// of those that follow it.

spec fn Liveness.returns_from(self, instruction: Instruction) -> Bool {
  if instruction is :call(routine, _) and not @summary(routine).can_return() { return false }
  instruction is :leave or any next in instruction.successors() { @outlook(next).can_return() }
}

spec fn Liveness.reads_from(self, instruction: Instruction, slot: Int) -> Bool {
  if instruction is :call(routine, next) {
    return @summary(routine).reads.has(slot)
      or (@summary(routine).keeps(slot) and @outlook(next).reads.has(slot))
  }

  instruction.reads(slot)
    or (not instruction.writes(slot)
      and any next in instruction.successors() { @outlook(next).reads.has(slot) })
}

spec fn Liveness.keeps_from(self, instruction: Instruction, slot: Int) -> Bool {
  if instruction is :call(routine, _) and not @summary(routine).keeps(slot) { return false }
  if instruction.writes(slot) and slot < @global_count { return false }
  instruction is :leave or any next in instruction.successors() { @outlook(next).keeps(slot) }
}

spec fn Liveness.is_exactly(self, outlook: Outlook, instruction: Instruction) -> Bool {
  outlook.can_return() == @returns_from(instruction)
    and (every slot: Int { outlook.reads.has(slot) == @reads_from(instruction, slot) })
    and every slot: Int { outlook.keeps(slot) == @keeps_from(instruction, slot) }
}

// Whether this is the outlook before reading these labels and taking one of their branches.
spec fn Liveness.is_choice_of(self, outlook: Outlook, branches: [Branch]) -> Bool {
  outlook.can_return() == (any branch in branches { @outlook(branch.next).can_return() })
    and (every slot: Int {
      outlook.reads.has(slot) == any branch in branches {
        branch.label.shows(slot) or @outlook(branch.next).reads.has(slot)
      }
    })
    and every slot: Int {
      outlook.keeps(slot) == any branch in branches { @outlook(branch.next).keeps(slot) }
    }
}

pub spec fn Liveness.outlook(self, address: Int) -> Outlook {
  @outlooks.get(address) else Outlook {}
}

spec fn Liveness.summary(self, routine: Int) -> Outlook { @summaries.get(routine) else Outlook {} }

// An outlook's safety depends only on its own routine, and on the summaries of earlier ones.
proof fn stays_safe(
  before: Liveness,
  after: Liveness,
  program: Program,
  routines: Int,
  address: Int,
) {
  require program.is_well_formed() and 0 < routines <= program.routines.size
  require 0 <= address < program.routines[routines - 1].end and before.is_safe_at(program, address)
  require after.outlooks.size == before.outlooks.size and after.global_count == before.global_count
  require every at in 0..program.routines[routines - 1].end {
    identical(after.outlooks[at], before.outlooks[at])
  }

  require every number in 0..routines - 1 {
    identical(after.summary(number), before.summary(number))
  }

  claim after.is_safe_at(program, address)

  code.instruction_is_valid(program, address)
  instruction = program.code[address]
  prove every next in instruction.successors() {
    identical(after.outlook(next), before.outlook(next))
  }
}

proof fn rules_are_monotonic(
  own: Liveness,
  other: Liveness,
  program: Program,
  address: Int,
  outlook: Outlook,
) {
  require program.is_well_formed() and 0 <= address < program.code.size
  require other.is_safe(program) and own.is_least(program)
  require own.outlooks.size == program.code.size and own.global_count == program.global_count
  require own.has_summaries_of_entries(program) and own.is_exactly(outlook, program.code[address])

  claim outlook.is_within(other.outlook(address))

  instruction = program.code[address]

  // An outlook is made only from those of what comes next, and from a callee's summary.
  prove every next in instruction.successors() { own.outlook(next).is_within(other.outlook(next)) }
  if instruction is :call(routine, _) {
    prove own.summary(routine).is_within(other.summary(routine))
  }

  // So whatever the rules give from these outlooks, they give from the other's too.
  prove every slot: Int {
    if own.reads_from(instruction, slot) { other.reads_from(instruction, slot) }
  }

  prove every slot: Int {
    if own.keeps_from(instruction, slot) { other.keeps_from(instruction, slot) }
  }
}
