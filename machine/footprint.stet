// Describes what's in the token at a prompt.

import ../tokens/radix { Writer }
import ../tokens/token
import ./code { Program, Slot }
import ./layout { Layout, Position }

pub data Footprint {
  // How many characters the token has. That's the same whatever values it holds.
  token_size: Int,

  // The prompt's text, as it's written in the script.
  question: Text,

  // The routines that are waiting, outermost first. Those that can't be returned to are left out.
  stack: List<Text>,

  // The variables that take room in the token, widest first.
  variables: List<Held>,
}

// A local is named with its subroutine, as in "quiz.answer". `values` is the size of its range.
pub data Held { name: Text, values: u64 }

Footprint is Shown {
  fn text(self) -> Text {
    shares = @variables.map(held => "{held.name} ({F64(held.values).log2().to_fixed(1)} bits)")
    contents = if shares.is_empty() { "no variables" } else { shares.join(", ") }
    "{@token_size} characters at \"{@question}\" in {@stack.join(" > ")}, holding {contents}"
  }
}

pub fn describe(stack: [Position], layout: Layout, program: Program) -> Footprint {
  proved require program.is_well_formed()

  var writer = Writer.new(), names = List<Text>()
  var variables = layout.globals_needed(stack).map(slot => held("", slot, program))
  for position in stack {
    site = layout.site(position)
    routine = program.routine_at(site.address).name
    names.push(routine)
    writer.push(0, layout.radix_of(position))
    for slot in site.locals { variables.push(held("{routine}.", slot, program)) }
  }

  for variable in variables { writer.push(0, variable.values) }
  variables.retain(variable => variable.values > 1)
  variables.sort_with((a, b) => a.values > b.values)
  Footprint {
    token_size: token.size_for(writer.finish().bits),
    question: program.prompt_at(layout.site(stack[stack.size - 1]).address).source,
    stack: names,
    variables,
  }
}

fn held(prefix: Str, slot: Slot, program: Program) -> Held {
  Held { name: prefix + program.variables[slot].name, values: program.radix_of(slot) }
}
