// Finds the prompt, and the calls that lead to it, whose token is longest.
//
// A script can have exponentially many stacks, so they aren't listed. Two stacks that enter a
// routine grow alike from there if they need the same globals, out of those that the routine's
// sites mention. Of such stacks, only the larger is followed. That can still leave exponentially
// many, so the search gives up when its budget runs out.

import big { Nat }
import bitset { BitSet }
import ../failures { TooHardToMeasure }
import ./budget { Budget, RouteShape }
import ./code { Program, Slot }
import ./layout as layouts { Layout, Position }

part proofs/deepest

// The outer part of a stack.
data Route {
  stack: List<Position> = [],
  globals: BitSet = BitSet.new(),

  // The product of the radixes of its sites and locals, and that product with its globals' too.
  frames: Nat = Nat.from_u64(1),
  total: Nat = Nat.from_u64(1),
}

type Search {
  mentioned: List<BitSet>,

  // For each group, the largest route into it for each list of the globals that it mentions.
  entering: List<Map<List<Slot>, Route>>,
  deepest: Route? = none,
}

// Returns none if no prompt can be reached.
pub fn find_deepest(layout: Layout, program: Program, edit budget: Budget) -> List<Position>?
    fails TooHardToMeasure {
  proved require layout.describes(program)

  claim if succeeds and result is some(deepest) { layout.is_stack(deepest) }
  claim every stack: List<Position> {
    if succeeds and layout.is_stack(stack) {
      result is some(deepest)
        and layout.count_at(program, stack) <= layout.count_at(program, deepest)
    }
  }

  var search = Search {
    mentioned: globals_mentioned(layout),
    entering: List.filled(layout.groups.size, Map()),
  }

  proof empty_route_has_no_globals(layout, program.global_count)
  search.offer(Route {}, layout.bases(), layout, program)

  // Callers come after their callees, so this has every way into a group by the time it gets there.
  for group in reverse 0..layout.groups.size {
    // Each route out of the groups that are done is kept, or is outweighed by one that's kept.
    invariant search.is_valid(layout, program) and search.has_passed(layout, program, group)

    search.follow(group, layout, program, edit budget)
  }

  search.deepest?.stack
}

// Extends each route into this group by each of its sites.
fn Search.follow(edit self, group: Size, layout: Layout, program: Program, edit budget: Budget)
    fails TooHardToMeasure {
  proved require @is_valid(layout, program)
    and group < layout.groups.size
    and @has_passed(layout, program, group + 1)

  claim if succeeds {
    @is_valid(layout, program) and @has_passed(layout, program, group)
  }

  outers = replace(edit @entering[group], Map()).into_list()
  for at, (_, outer) in outers {
    invariant @is_valid(layout, program) and @has_kept(old self, layout, program, group)
    invariant every done in outers[..at] {
      @covers_after(layout, program, done.1.stack, group, layout.groups[group].size)
    }

    for index, site in layout.groups[group] {
      invariant every done in outers[..at] {
        @covers_after(layout, program, done.1.stack, group, layout.groups[group].size)
      }

      proof layouts.site_is_described(layout, program, Position { group, index })
      route = outer.extended(Position { group, index }, layout, program)
      budget.pay_for_route(route.shape(outer, site), site.address, program)
      @offer(route, site.callee, layout, program)
    }
  }

  prove @has_passed(layout, program, group) by {
    group_is_passed(old self, self, layout, program, group)
  }
}

// Keeps a route into `callee`, or to a prompt if that's none, unless one like it is as large.
fn Search.offer(edit self, take route: Route, callee: Size?, layout: Layout, program: Program) {
  proved require @is_valid(layout, program) and route.is_valid(layout, program)
  proved require layout.group_after(route.stack) == callee
    and if callee is some(group) { group < layout.groups.size }

  claim @is_valid(layout, program) and identical(@mentioned, old @mentioned)
  claim @covers(layout, program, (old route).stack)
  claim every other: List<Position> {
    if (old self).covers(layout, program, other) { @covers(layout, program, other) }
  }

  group = callee else {
    if @deepest is not some(largest) or route.is_larger_than(largest) { @deepest = route }
    return
  }

  var key = route.globals.list()
  key.retain(slot => @mentioned[group].has(slot))
  if edit @entering[group].get(key) is some(largest) {
    if route.is_larger_than(largest) { largest = route }
  } else {
    @entering[group].put(key, route)
  }
}

// For each group, the globals that its sites, or any further in, can add or remove.
fn globals_mentioned(layout: Layout) -> List<BitSet> {
  claim result.size == layout.groups.size and are_mentioned(layout, result)

  var mentioned = List<BitSet>()
  for sites in layout.groups {
    var globals = BitSet.new()
    for index, site in sites {
      invariant every done in sites[..index] { mentions(globals, done, mentioned) }

      globals.add_all(site.reads)
      globals.add_all(site.overwrites)
      if site.callee is some(callee) { globals.add_all(mentioned[callee]) }
    }

    mentioned.push(globals)
  }

  mentioned
}

fn Route.extended(self, position: Position, layout: Layout, program: Program) -> Route {
  proved require layout.describes(program) and @is_valid(layout, program)
  proved require layout.has(position) and layout.group_after(@stack) == position.group

  claim result.is_valid(layout, program) and result.stack == @stack + [position]

  site = layout.site(position)
  var globals = copy @globals
  site.update_needed(edit globals)
  frames = times_ranges(@frames.mul(Nat.from_u64(layout.radix_of(position))), site.locals, program)
  prove (@stack + [position])[..@stack.size] == @stack
  needed = globals.list()
  proof layouts.globals_are_listed(layout, program, @stack + [position], needed)
  total = times_ranges(frames, needed, program)
  Route { stack: @stack + [position], globals, frames, total }
}

// This route extends `outer` by `site`.
fn Route.shape(self, outer: Route, site: layouts.Site) -> RouteShape {
  RouteShape {
    sites: @stack.size,
    locals: site.locals.size,
    globals: @globals.count(),
    bits: @total.bit_length(),
    outer_bits: outer.frames.bit_length(),
  }
}

fn Route.is_larger_than(self, other: Route) -> Bool { @total.compare(other.total) > 0 }

fn times_ranges(take number: Nat, slots: [Slot], program: Program) -> Nat {
  claim result.value() == (old number).value() * program.combinations(slots)

  // Radixes are gathered in one word while they fit, since each `mul` allocates.
  var product = take number, gathered = u64(1)
  for slot in slots {
    radix = program.radix_of(slot)
    if gathered.checked_mul(radix) is some(more) {
      gathered = more
    } else {
      (product, gathered) = (product.mul(Nat.from_u64(gathered)), radix)
    }
  }

  product.mul(Nat.from_u64(gathered))
}
