// Counts the work of finding a script's longest token, and gives up when there's too much.
//
// A unit is about one word of memory that's written or looked through, so a limit on units is one
// on both time and memory. Counts come from the script alone, and are the same on every machine.
//
// `Options.max_build_work` pays for these four things, and all their prices are in this file:
//
//   pay_for_outlooks   liveness.stet   each instruction's sets, and the first passes over them
//   pay_for_pass       liveness.stet   each further pass, which only nested loops need
//   pay_for_site       layout.stet     each place where a routine can wait
//   pay_for_route      deepest.stet    each step of the search for the longest token
//
// Holding and compiling the steps isn't counted. Raising a price could make `build` give up on a
// script that it takes today, so tests/giving_up.tests has some exact totals.

import ../failures { TooHardToMeasure }
import ./code { Address, Instruction, Program }

// A routine with no nested loops takes at most this many passes. `pay_for_outlooks` covers them.
const prepaid_passes = 3

// About how many words an outlook takes when its sets are empty.
const outlook_words = 8

// About how many words a route takes when its lists are short.
const route_words = 64

// `spent_at` has the work that each instruction has caused.
pub type Budget { limit: Size, spent: Int = 0, spent_at: List<Int> }

pub fn Budget.new(limit: Size, program: Program) -> Budget {
  Budget { limit, spent_at: List.filled(program.code.size, 0) }
}

// Each instruction gets a set of slots and a set of globals. With many variables those could fill
// the memory, so they're paid for before they're made. This also pays for the time of the first
// `prepaid_passes`, each of which works out every set again.
pub fn Budget.pay_for_outlooks(edit self, program: Program) fails TooHardToMeasure {
  words = set_words(program)
  for address in 0..program.code.size { @spend(words, address, program) }
}

// Pays for finding one instruction's outlook, in this pass over its routine. The first pass is 1.
pub fn Budget.pay_for_pass(edit self, pass: Int, address: Address, program: Program)
    fails TooHardToMeasure {
  if pass > prepaid_passes {
    @spend(outlook_work(program.code[address], program), address, program)
  }
}

// A site has two sets of its own, and lists the slots that can be read from there.
pub fn Budget.pay_for_site(edit self, slots_read: Int, address: Address, program: Program)
    fails TooHardToMeasure {
  @spend(set_words(program) + slots_read, address, program)
}

// What the price of a route depends on. The route ends at a site, and extends an outer one.
pub data RouteShape {
  // How many sites it has, how many locals the last one holds, and how many globals are needed.
  sites: Size,
  locals: Size,
  globals: Size,

  // How many bits the product of its radixes has, and how many it started from.
  bits: Size,
  outer_bits: Size,
}

// Pays for making a route, and for keeping it.
pub fn Budget.pay_for_route(edit self, route: RouteShape, address: Address, program: Program)
    fails TooHardToMeasure {
  lists = 2 * route.sites + route.locals + 2 * route.globals + words_for(program.global_count)

  // Its two numbers are copied, and then multiplied once for each word that they grow by.
  words = words_for(route.bits)
  numbers = words * (2 + words - words_for(route.outer_bits))
  @spend(route_words + lists + numbers, address, program)
}

// The work may run out in any routine, so the failure names the one that has taken the most.
fn Budget.spend(edit self, work: Int, address: Address, program: Program) fails TooHardToMeasure {
  @spent += work
  @spent_at[address] += work
  if @spent <= @limit { return }

  hardest = program.routines.max_by(routine => @spent_at[routine.first..routine.end].sum())
    else panic("every program has a main")
  fail TooHardToMeasure { max_build_work: @limit, subroutine: hardest.name }
}

// The work of finding the outlook before this instruction. A menu looks through one for each
// choice.
fn outlook_work(instruction: Instruction, program: Program) -> Int {
  words = outlook_words + set_words(program)
  match instruction {
    :say(line, _) => words + line.pieces.size
    :prompt(prompt) => words
      + prompt.question.pieces.size
      + prompt.expects.branches().sum(branch => words + branch.label.pieces.size)
    else => words
  }
}

// The most words that a set of slots and a set of globals can take.
fn set_words(program: Program) -> Int {
  words_for(program.variables.size) + words_for(program.global_count)
}

// How many words it takes to hold this many bits.
fn words_for(bits: Int) -> Int { bits.ceil_div(64) }
