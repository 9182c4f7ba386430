// Finds the prompt, and the calls that lead to it, whose token is longest.
//
// A script can have exponentially many stacks, so they aren't listed. Two stacks that enter a
// routine grow alike from there if they need the same globals, out of those that the routine's
// sites mention. Of such stacks, only the larger is followed.

import big { Nat }
import bitset { BitSet }
import ./code { Program, Slot }
import ./layout { Layout, Position }

// The outer part of a stack.
data Route {
  stack: List<Position> = [],
  globals: BitSet = BitSet.new(),

  // The product of the radixes of its sites and locals, and that product with its globals' too.
  frames: Nat = Nat.from_u64(1),
  total: Nat = Nat.from_u64(1),
}

// Returns none if no prompt can be reached.
pub fn find_deepest(layout: Layout, program: Program) -> List<Position>? {
  mentioned = globals_mentioned(layout)
  var entering = List.filled(layout.groups.size, Map<List<u64>, Route>()), deepest: Route? = none
  entering[layout.bases()].put([], Route {})

  // Callers come after their callees, so this has every way into a group by the time it gets there.
  for group in reverse 0..layout.groups.size {
    for _, outer in replace(edit entering[group], Map()) {
      for index, site in layout.groups[group] {
        route = outer.extended(Position { group, index }, layout, program)
        if site.callee is some(callee) {
          var relevant = copy route.globals
          relevant.retain_all(mentioned[callee])
          edit largest = entering[callee].get_or_insert(relevant.key(), route)
          if route.is_larger_than(largest) { largest = route }
        } else if deepest is not some(largest) or route.is_larger_than(largest) {
          deepest = route
        }
      }
    }
  }

  deepest?.stack
}

// For each group, the globals that its sites, or any further in, can add or remove.
fn globals_mentioned(layout: Layout) -> List<BitSet> {
  var mentioned = List<BitSet>()
  for sites in layout.groups {
    var globals = BitSet.new()
    for site in sites {
      globals.add_all(site.reads)
      globals.add_all(site.overwrites)
      if site.callee is some(callee) { globals.add_all(mentioned[callee]) }
    }

    mentioned.push(globals)
  }

  mentioned
}

fn Route.extended(self, position: Position, layout: Layout, program: Program) -> Route {
  site = layout.site(position)
  var globals = copy @globals
  site.update_needed(edit globals)
  frames = times_ranges(@frames.mul(Nat.from_u64(layout.radix_of(position))), site.locals, program)
  total = times_ranges(frames, globals.list(), program)
  Route { stack: @stack + [position], globals, frames, total }
}

fn Route.is_larger_than(self, other: Route) -> Bool { @total.compare(other.total) > 0 }

fn times_ranges(take number: Nat, slots: [Slot], program: Program) -> Nat {
  var product = take number
  for slot in slots { product = product.mul(Nat.from_u64(program.radix_of(slot))) }
  product
}
