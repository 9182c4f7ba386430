// Works out which variables can still be read from each point of a script.
//
// Inside a subroutine, that depends on who called it. So each instruction gets a summary of the
// rest of its own routine, and the summaries along a call stack are put together when it's packed.

import bitset { BitSet }
import ./code { Address, Instruction, Operand, Program, Slot }
import ./prompt { Prompt }
import ./template { Template }

// What can happen from just before an instruction until its routine returns.
pub data Outlook {
  // The slots that some path reads before it writes them.
  reads: BitSet = BitSet.new(),

  // The globals that every returning path writes, or none if no path returns.
  overwrites: BitSet? = none,
}

pub fn Outlook.can_return(self) -> Bool { @overwrites is not none }

// There's an outlook for each address, and a summary for each routine. A summary is the outlook
// from the routine's entry, as a caller sees it, so it has only globals.
pub type Liveness { outlooks: List<Outlook>, summaries: List<Outlook>, global_count: Size }

pub fn Liveness.new(program: Program) -> Liveness {
  var liveness = Liveness {
    outlooks: List.filled(program.code.size, Outlook {}),
    summaries: [],
    global_count: program.global_count,
  }

  for routine in program.routines {
    // An instruction comes after those that follow it, apart from the bottom of a loop. So this
    // takes about one pass for each level of nested loops.
    var has_changed = true
    while has_changed {
      has_changed = false
      for address in routine.first..routine.end {
        outlook = liveness.before(program.code[address])
        if outlook != liveness.outlooks[address] { has_changed = true }
        liveness.outlooks[address] = outlook
      }
    }

    entry = liveness.outlooks[routine.entry]
    liveness.summaries.push(Outlook { ..entry, reads: program.globals_in(entry.reads) })
  }

  liveness
}

// The outlook once a prompt has been shown, or a call has returned. A prompt that can be asked
// again still needs the variables in its own text, and a pause doesn't.
pub fn Liveness.on_resuming(self, program: Program, address: Address) -> read Outlook {
  match program.code[address] {
    :call(_, next) | :prompt(Prompt { expects: :anything(next), .. }) => @outlooks[next]
    else => @outlooks[address]
  }
}

// For each address, whether any path from the start of main gets there.
pub fn Liveness.find_reachable(self, program: Program) -> List<Bool> {
  var is_reachable = List.filled(program.code.size, false), pending = [program.main().entry].list()
  while pending.pop() is some(address) {
    if replace(edit is_reachable[address], true) { continue }
    match program.code[address] {
      :say(_, next) | :compute(_, _, _, _, next) | :store(_, _, next) | :again(next) =>
        pending.push(next)
      :branch(_, _, _, if_true, if_false) => pending.extend([if_true, if_false])
      :call(routine, next) => {
        pending.push(program.routines[routine].entry)
        if @summaries[routine].can_return() { pending.push(next) }
      }
      :prompt(prompt) => match prompt.expects {
        :anything(next) | :number(_, next) => pending.push(next)
        :choice(branches) => for branch in branches { pending.push(branch.next) }
      }
      :leave | :finish => {}
    }
  }

  is_reachable
}

fn Liveness.before(self, instruction: Instruction) -> Outlook {
  match instruction {
    :say(line, next) => @outlooks[next].with_shown(line)
    :compute(_, left, right, target, next) => {
      @before_writing(target, @outlooks[next]).with_read(left).with_read(right)
    }
    :store(source, target, next) => @before_writing(target, @outlooks[next]).with_read(source)
    :branch(_, left, right, if_true, if_false) => {
      either(@outlooks[if_true], @outlooks[if_false]).with_read(left).with_read(right)
    }
    :again(top) => @outlooks[top]
    :call(routine, next) => followed_by(@summaries[routine], @outlooks[next])
    :prompt(prompt) => @before_prompt(prompt)
    :leave => Outlook { overwrites: BitSet.new() }
    :finish => Outlook {}
  }
}

fn Liveness.before_prompt(self, prompt: Prompt) -> Outlook {
  match prompt.expects {
    :anything(next) => @outlooks[next].with_shown(prompt.question)
    :number(target, next) => @before_writing(target, @outlooks[next]).with_shown(prompt.question)
    :choice(branches) => {
      var outlook = Outlook {}
      for branch in branches {
        outlook = either(outlook, @outlooks[branch.next]).with_shown(branch.label)
      }

      outlook.with_shown(prompt.question)
    }
  }
}

fn Liveness.before_writing(self, slot: Slot, take later: Outlook) -> Outlook {
  var outlook = take later
  outlook.reads.remove(slot)
  if slot < @global_count and edit outlook.overwrites is some(globals) { globals.add(slot) }
  outlook
}

fn Outlook.with_read(take self, operand: Operand) -> Outlook {
  var outlook = take self
  if operand is :slot(slot) { outlook.reads.add(slot) }
  outlook
}

fn Outlook.with_shown(take self, text: Template) -> Outlook {
  var outlook = take self
  for piece in text.pieces { outlook.reads.add(piece.slot) }
  outlook
}

fn either(take one: Outlook, other: Outlook) -> Outlook {
  var outlook = take one
  outlook.reads.add_all(other.reads)
  others = other.overwrites else return outlook
  if edit outlook.overwrites is some(globals) {
    globals.retain_all(others)
  } else {
    outlook.overwrites = others
  }

  outlook
}

fn followed_by(callee: Outlook, take later: Outlook) -> Outlook {
  overwritten = callee.overwrites else return callee
  var outlook = take later
  outlook.reads.remove_all(overwritten)
  outlook.reads.add_all(callee.reads)
  if edit outlook.overwrites is some(globals) { globals.add_all(overwritten) }
  outlook
}
