// Proves that the search can leave out a route when it keeps a larger one that's like it.

part of deepest

spec fn Route.is_valid(self, layout: Layout, program: Program) -> Bool {
  layout.is_route(@stack)
    and (every slot: Int { @globals.has(slot) == layout.holds_global(@stack, slot) })
    and @frames.value() == layout.frame_count(program, @stack)
    and @total.value() == layout.count_at(program, @stack)
}

spec fn are_mentioned(layout: Layout, mentioned: [BitSet]) -> Bool {
  mentioned.size <= layout.groups.size and every group, globals in mentioned {
    every site in layout.groups[group] { mentions(globals, site, mentioned) }
  }
}

spec fn mentions(globals: BitSet, site: layouts.Site, mentioned: [BitSet]) -> Bool {
  (every slot: Int {
    if site.reads.has(slot) or site.overwrites.has(slot) { globals.has(slot) }
  })
    and if site.callee is some(callee) {
      callee < mentioned.size and every slot: Int {
        if mentioned[callee].has(slot) { globals.has(slot) }
      }
    }
}

spec fn Search.is_valid(self, layout: Layout, program: Program) -> Bool {
  layout.describes(program)
    and @mentioned.size == @entering.size == layout.groups.size
    and are_mentioned(layout, @mentioned)
    and (if @deepest is some(route) {
      route.is_valid(layout, program) and layout.group_after(route.stack) is none
    })
    and every group, routes in @entering {
      every key, route in routes {
        route.is_valid(layout, program)
          and layout.group_after(route.stack) == group
          and every slot: Int {
            (any listed in key { listed == slot })
              == (@mentioned[group].has(slot) and route.globals.has(slot))
          }
      }
    }
}

// Whether one route is as large as another, and holds the same of these globals.
spec fn outweighs(
  layout: Layout,
  program: Program,
  globals: BitSet,
  one: [Position],
  other: [Position],
) -> Bool {
  layout.count_at(program, one) >= layout.count_at(program, other) and every slot: Int {
    if globals.has(slot) {
      layout.holds_global(one, slot) == layout.holds_global(other, slot)
    }
  }
}

// Whether the search has this route, or one that will grow at least as large.
spec fn Search.covers(self, layout: Layout, program: Program, route: [Position]) -> Bool {
  group = layout.group_after(route)
    else return @deepest is some(kept)
      and layout.count_at(program, kept.stack) >= layout.count_at(program, route)

  0 <= group < @entering.size and group < @mentioned.size and any _, kept in @entering[group] {
    outweighs(layout, program, @mentioned[group], kept.stack, route)
  }
}

spec fn Search.covers_after(
  self,
  layout: Layout,
  program: Program,
  route: [Position],
  group: Size,
  sites: Size,
) -> Bool {
  every index in 0..sites {
    @covers(layout, program, route + [Position { group, index }])
  }
}

// Whether it covers each route that leads out of the groups from this one up.
spec fn Search.has_passed(self, layout: Layout, program: Program, group: Int) -> Bool {
  every route: List<Position> {
    if layout.is_route(route)
        and (route.last()?.group else group) >= group > (layout.group_after(route) else -1) {
      @covers(layout, program, route)
    }
  }
}

spec fn Search.has_kept(
  self,
  earlier: Search,
  layout: Layout,
  program: Program,
  group: Int,
) -> Bool {
  identical(@mentioned, earlier.mentioned) and every route: List<Position> {
    if earlier.covers(layout, program, route) and layout.group_after(route) != group {
      @covers(layout, program, route)
    }
  }
}

proof fn group_is_passed(
  before: Search,
  after: Search,
  layout: Layout,
  program: Program,
  group: Size,
) {
  require before.is_valid(layout, program)
    and group < layout.groups.size
    and before.has_passed(layout, program, group + 1)
  require after.has_kept(before, layout, program, group)
  require every _, outer in before.entering[group] {
    after.covers_after(layout, program, outer.stack, group, layout.groups[group].size)
  }

  claim after.has_passed(layout, program, group)

  prove every route: List<Position> {
    if layout.is_route(route) and route.last()?.group == group {
      after.covers(layout, program, route)
    }
  } by {
    (inner, last) = (route[..route.size - 1], route[route.size - 1])
    if inner.last() is some(caller) { layouts.site_is_described(layout, program, caller) }
    prove every _, outer in before.entering[group] {
      if outweighs(layout, program, before.mentioned[group], outer.stack, inner) {
        after.covers(layout, program, route)
      }
    } by {
      grow_alike(layout, program, before.mentioned[group], outer.stack, inner, last)
      prove after.covers(layout, program, outer.stack + [Position { group, index: last.index }])
    }
  }
}

// A site multiplies two routes by the same factor, if they agree on the globals that it mentions.
proof fn grow_alike(
  layout: Layout,
  program: Program,
  globals: BitSet,
  one: [Position],
  other: [Position],
  position: Position,
) {
  spec site = layout.site_at(position)

  require outweighs(layout, program, globals, one, other)
  require every slot: Int {
    if site.reads.has(slot) or site.overwrites.has(slot) { globals.has(slot) }
  }

  claim outweighs(layout, program, globals, one + [position], other + [position])

  (longer_one, longer_other) = (one + [position], other + [position])
  prove longer_one[..one.size] == one and longer_other[..other.size] == other
  count = program.global_count
  globals_grow_alike(layout, program, one, longer_one, other, longer_other, count)
  order_is_kept(
    (
      globals_count(layout, program, one, count),
      globals_count(layout, program, longer_one, count),
      layout.frame_count(program, one),
    ),
    (
      globals_count(layout, program, other, count),
      globals_count(layout, program, longer_other, count),
      layout.frame_count(program, other),
    ),
    layout.choices_at(position) * program.combinations(site.locals),
  )
}

spec fn globals_count(layout: Layout, program: Program, route: [Position], count: Size) -> Int {
  program.combinations(layout.globals_below(route, count))
}

// If a becomes b just as c becomes d, then b / a == d / c.
proof fn globals_grow_alike(
  layout: Layout,
  program: Program,
  a: [Position],
  b: [Position],
  c: [Position],
  d: [Position],
  count: Size,
) {
  require every slot in 0..count {
    (in_a, in_b) = (layout.holds_global(a, slot), layout.holds_global(b, slot))
    (in_c, in_d) = (layout.holds_global(c, slot), layout.holds_global(d, slot))
    (in_a == in_c and in_b == in_d) or (in_a == in_b and in_c == in_d)
  }

  decreases count

  claim globals_count(layout, program, b, count) * globals_count(layout, program, c, count)
    == globals_count(layout, program, a, count) * globals_count(layout, program, d, count)

  if count > 0 {
    globals_grow_alike(layout, program, a, b, c, d, count - 1)
    one_more_global(layout, program, a, count - 1)
    one_more_global(layout, program, b, count - 1)
    one_more_global(layout, program, c, count - 1)
    one_more_global(layout, program, d, count - 1)
  }
}

proof fn one_more_global(layout: Layout, program: Program, route: [Position], slot: Size) {
  require slot < Size.largest()

  claim globals_count(layout, program, route, slot + 1)
    == globals_count(layout, program, route, slot)
      * if layout.holds_global(route, slot) { program.range_size(slot) } else { 1 }
}

// Each tuple has a route's count of globals, that count after the site, and its count of frames.
proof fn order_is_kept(one: (Int, Int, Int), other: (Int, Int, Int), factor: Int) {
  require one.0 >= 1 and one.1 >= 1 and other.0 >= 1 and other.1 >= 1 and factor >= 1
  require one.0 * one.2 >= other.0 * other.2 and one.1 * other.0 == one.0 * other.1

  claim one.1 * (one.2 * factor) >= other.1 * (other.2 * factor)
}

proof fn empty_route_has_no_globals(layout: Layout, count: Size) {
  decreases count

  claim layout.globals_below([], count) == []

  if count > 0 { empty_route_has_no_globals(layout, count - 1) }
}
