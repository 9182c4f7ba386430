// Works out which variables can still be read from each point of a script.
//
// Inside a subroutine, that depends on who called it. So each instruction gets a summary of the
// rest of its own routine, and the summaries along a call stack are put together when it's packed.

import bitset { BitSet }
import ../failures { TooHardToMeasure }
import ./budget { Budget }
import ./code { Address, Instruction, Operand, Program, Slot }
import ./meaning { Ending, State }
import ./prompt { Branch, Prompt }
import ./replies
import ./screen_limit { Break }
import ./template { Template }

part proofs/liveness, proofs/needs, proofs/reachable

// What can happen from just before an instruction until its routine returns.
pub data Outlook {
  // The slots that some path reads before it writes them.
  reads: BitSet = BitSet.new(),

  // The globals that every returning path writes, or none if no path returns.
  overwrites: BitSet? = none,
}

pub fn Outlook.can_return(self) -> Bool { @overwrites is not none }

// Whether this one allows all that the other does.
fn Outlook.includes(self, other: Outlook) -> Bool {
  if not @reads.has_all(other.reads) { return false }
  others = other.overwrites else return true
  @overwrites is some(globals) and others.has_all(globals)
}

// There's an outlook for each address, and a summary for each routine. A summary is the outlook
// from the routine's entry. It may read parameters, which a caller writes just before the call.
pub type Liveness { outlooks: List<Outlook>, summaries: List<Outlook>, global_count: Size }

pub fn Liveness.new(program: Program, edit budget: Budget) -> Liveness fails TooHardToMeasure {
  proved require program.is_well_formed()

  claim if succeeds { result.is_safe(program) and result.is_least(program) }

  budget.pay_for_outlooks(program)
  var liveness = Liveness {
    outlooks: List.filled(program.code.size, Outlook {}),
    summaries: [],
    global_count: program.global_count,
  }

  for number in 0..program.routines.size {
    invariant liveness.is_safe_before(program, number) and liveness.is_least(program)

    liveness.add_routine(program, number, edit budget)
  }

  liveness
}

fn Liveness.add_routine(edit self, program: Program, number: Size, edit budget: Budget)
    fails TooHardToMeasure {
  proved require program.is_well_formed()
    and number < program.routines.size
    and @is_safe_before(program, number)
    and @is_least(program)

  claim if succeeds { @is_safe_before(program, number + 1) and @is_least(program) }

  // An instruction comes after those that follow it, apart from the bottom of a loop and a last
  // page. So this takes about one pass for each level of nested loops. An outlook only ever grows.
  routine = program.routines[number]
  var has_changed = true, passes = 0
  while has_changed {
    invariant has_changed or @is_safe_in(program, routine.first, routine.end)

    has_changed = false
    passes += 1
    for address in routine.first..routine.end {
      invariant @has_only_changed(old self, routine.first, routine.end)
        and @keeps_main_from_returning(program)
        and @overwrites_only_globals()
        and @is_least(program)
      invariant has_changed or @is_safe_in(program, routine.first, address)

      budget.pay_for_pass(passes, address, program)
      proof code.routine_has(program, number, address)
      outlook = @before(program.code[address])
      if not @outlooks[address].includes(outlook) {
        prove every other: Liveness {
          if other.is_safe(program) { outlook.is_within(other.outlook(address)) }
        } by {
          rules_are_monotonic(self, other, program, address, outlook)
        }

        @outlooks[address] = outlook
        has_changed = true
      }
    }
  }

  @summaries.push(@outlooks[routine.entry])
  prove every address in 0..routine.end { @is_safe_at(program, address) } by {
    if address < routine.first { stays_safe(old self, self, program, number, address) }
  }
}

// The outlook once a prompt has been shown, or a call has returned. A prompt that can be asked
// again still needs the variables in its own text, and a pause doesn't.
pub fn Liveness.on_resuming(self, program: Program, address: Address) -> read Outlook {
  claim identical(result, @outlook(program.resumes_at(address)))

  match program.code[address] {
    :call(_, next) | :prompt(Prompt { expects: :anything(next), .. }) => @outlooks[next]
    else => @outlooks[address]
  }
}

// For each address, whether any path from the start of main gets there.
pub fn Liveness.find_reachable(self, program: Program) -> List<Bool> {
  proved require program.is_well_formed() and @is_safe(program)

  claim @covers_all_paths(program, result) and @covers_only_paths(program, result)

  var is_reachable = List.filled(program.code.size, false), pending = [program.main().entry].list()
  while pending.pop() is some(address) {
    invariant is_found(is_reachable, pending, program.main().entry)
    invariant every at: Int {
      if is_found(is_reachable, pending, at) { @returns_through_entry(program, at) }
    }

    invariant every other: List<Bool> {
      if @covers_all_paths(program, other) {
        every at: Int {
          if is_found(is_reachable, pending, at) { other.get(at) == true }
        }
      }
    }

    invariant every at in 0..is_reachable.size {
      if is_reachable[at] {
        every next: Int {
          if @leads(program, at, next) { is_found(is_reachable, pending, next) }
        }
      }
    }

    if replace(edit is_reachable[address], true) { continue }
    proof leads_return_through_entry(self, program, address)
    @push_next(program, address, edit pending)
  }

  is_reachable
}

fn Liveness.push_next(self, program: Program, address: Address, edit pending: List<Address>) {
  claim every at: Int {
    is_in(pending, at) == (is_in(old pending, at) or @leads(program, address, at))
  }

  match program.code[address] {
    :say(_, next) | :compute(_, _, _, _, next) | :store(_, _, next) | :again(next) =>
      pending.push(next)
    :branch(_, _, _, if_true, if_false) => pending.extend([if_true, if_false])
    :call(routine, next) => {
      pending.push(program.routines[routine].entry)
      if @summaries[routine].can_return() { pending.push(next) }
    }
    :prompt(prompt) => match prompt.expects {
      :anything(next) | :number(_, next) | :more(Break { next, .. }) => pending.push(next)
      :choice(branches) => pending.append(branches.map(branch => branch.next))
      :page(next_page, last_page) => pending.extend([next_page, last_page])
      :last_page(first_page, menu) => {
        pending.append(menu.value.branches.map(branch => branch.next) + [first_page])
      }
    }
    :leave | :finish => {}
  }
}

fn Liveness.before(self, instruction: Instruction) -> Outlook {
  claim @is_exactly(result, instruction)

  match instruction {
    :say(line, next) => @outlooks[next].with_shown(line)
    :compute(_, left, right, target, next) => {
      @before_writing(target, @outlooks[next]).with_read(left).with_read(right)
    }
    :store(source, target, next) => @before_writing(target, @outlooks[next]).with_read(source)
    :branch(_, left, right, if_true, if_false) => {
      either(@outlooks[if_true], @outlooks[if_false]).with_read(left).with_read(right)
    }
    :again(top) => @outlooks[top]
    :call(routine, next) => followed_by(@summaries[routine], @outlooks[next])
    :prompt(prompt) => @before_prompt(prompt)
    :leave => Outlook { overwrites: BitSet.new() }
    :finish => Outlook {}
  }
}

fn Liveness.before_prompt(self, prompt: Prompt) -> Outlook {
  claim @is_exactly(result, :prompt(prompt))

  match prompt.expects {
    :anything(next) | :more(Break { next, .. }) => @outlooks[next].with_shown(prompt.question)
    :number(target, next) => @before_writing(target, @outlooks[next]).with_shown(prompt.question)
    :choice(branches) => @before_choosing(branches).with_shown(prompt.question)
    :page(next_page, last_page) => {
      either(@outlooks[next_page], @outlooks[last_page]).with_shown(prompt.question)
    }
    :last_page(first_page, menu) => {
      either(@before_choosing(menu.value.branches), @outlooks[first_page])
        .with_shown(prompt.question)
    }
  }
}

fn Liveness.before_choosing(self, branches: [Branch]) -> Outlook {
  claim @is_choice_of(result, branches)

  var outlook = Outlook {}
  for branch in branches {
    outlook = either(outlook, @outlooks[branch.next]).with_shown(branch.label)
  }

  outlook
}

fn Liveness.before_writing(self, slot: Slot, take later: Outlook) -> Outlook {
  var outlook = take later
  outlook.reads.remove(slot)
  if slot < @global_count and edit outlook.overwrites is some(globals) { globals.add(slot) }
  outlook
}

fn Outlook.with_read(take self, operand: Operand) -> Outlook {
  var outlook = take self
  if operand is :slot(slot) { outlook.reads.add(slot) }
  outlook
}

fn Outlook.with_shown(take self, text: Template) -> Outlook {
  claim identical(result.overwrites, old @overwrites)
  claim every slot: Int {
    result.reads.has(slot) == ((old @reads).has(slot) or text.shows(slot))
  }

  var outlook = take self
  for piece in text.pieces { outlook.reads.add(piece.slot) }
  outlook
}

fn either(take one: Outlook, other: Outlook) -> Outlook {
  claim result.can_return() == ((old one).can_return() or other.can_return())
  claim every slot: Int {
    result.reads.has(slot) == ((old one).reads.has(slot) or other.reads.has(slot))
  }

  claim every slot: Int {
    result.keeps(slot) == ((old one).keeps(slot) or other.keeps(slot))
  }

  var outlook = take one
  outlook.reads.add_all(other.reads)
  others = other.overwrites else return outlook
  if edit outlook.overwrites is some(globals) {
    globals.retain_all(others)
  } else {
    outlook.overwrites = others
  }

  outlook
}

fn followed_by(callee: Outlook, take later: Outlook) -> Outlook {
  overwritten = callee.overwrites else return callee
  var outlook = take later
  outlook.reads.remove_all(overwritten)
  outlook.reads.add_all(callee.reads)
  if edit outlook.overwrites is some(globals) { globals.add_all(overwritten) }
  outlook
}
