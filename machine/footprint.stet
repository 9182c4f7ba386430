// Describes what's in the token at a prompt.

import ../tokens/radix { Writer }
import ../tokens/token
import ./code { Program, Slot }
import ./layout as layouts { Layout, Position }

pub data Footprint {
  // How many characters the token has. That's the same whatever values it holds.
  token_size: Int,

  // The prompt's text, as it's written in the script. At a break, it's the line or question that's
  // waiting to be shown.
  question: Text,

  // The routines that are waiting, outermost first. Those that can't be returned to are left out.
  stack: List<Text>,

  // The variables that take room in the token, widest first.
  variables: List<Held>,
}

// A local is named with its subroutine, as in "quiz.answer". `values` is the size of its range.
pub data Held { name: Text, values: u64 }

Footprint is Shown {
  fn text(self) -> Text {
    shares = @variables.map(held => "{held.name} ({F64(held.values).log2().to_fixed(1)} bits)")
    contents = if shares.is_empty() { "no variables" } else { shares.join(", ") }
    "{@token_size} characters at \"{@question}\" in {@stack.join(" > ")}, holding {contents}"
  }
}

pub fn describe(stack: [Position], layout: Layout, program: Program) -> Footprint {
  proved require layout.describes(program) and layout.is_stack(stack)

  claim never panics
  claim result.token_size == size_at(stack, layout, program)

  globals = layout.globals_needed(stack)
  proof layouts.globals_are_listed(layout, program, stack, globals)
  var writer = Writer.new()
  var names = List<Text>()
  var variables = globals.map(slot => held("", slot, program))
  make_room(edit writer, globals, program)
  for at, position in stack {
    invariant writer.count()
      == program.combinations(globals) * layout.frame_count(program, stack[..at])

    proof layouts.route_has(layout, stack, at)
    proof layouts.site_is_described(layout, program, position)
    site = layout.site(position)
    routine = program.routine_at(site.address).name
    names.push(routine)
    writer.push(0, layout.radix_of(position))
    make_room(edit writer, site.locals, program)
    for slot in site.locals { variables.push(held("{routine}.", slot, program)) }
  }

  proof layouts.site_is_described(layout, program, stack[stack.size - 1])
  variables.retain(variable => variable.values > 1)
  variables.sort_with((a, b) => a.values > b.values)
  Footprint {
    token_size: token.size_for(writer.finish().bits),
    question: program.prompt_at(layout.site(stack[stack.size - 1]).address).source,
    stack: names,
    variables,
  }
}

fn make_room(edit writer: Writer, slots: [Slot], program: Program) {
  proved require program.has_valid_ranges() and program.can_pack(slots)

  claim never panics
  claim writer.count() == (old writer).count() * program.combinations(slots)

  for slot in slots { writer.push(0, program.radix_of(slot)) }
}

fn held(prefix: Str, slot: Slot, program: Program) -> Held {
  Held { name: prefix + program.variables[slot].name, values: program.radix_of(slot) }
}

// How many characters the token at this stack has, for the proofs.
pub spec fn size_at(stack: [Position], layout: Layout, program: Program) -> Int {
  token.size_for_count(layout.count_at(program, stack))
}
