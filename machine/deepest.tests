import ../tests/random_scripts { random_program }
import ./run { Conversation }

fn all_stacks(layout: Layout, group: Size) -> List<List<Position>> {
  var stacks = List<List<Position>>()
  for index, site in layout.groups[group] {
    here = [Position { group, index }].list()
    if site.callee is some(callee) {
      for inner in all_stacks(layout, callee) { stacks.push(here + inner) }
    } else {
      stacks.push(here)
    }
  }

  stacks
}

// Packs a conversation at this stack with every variable at its highest, and counts the bits.
fn bits_at(stack: [Position], layout: Layout, program: Program) -> Size {
  var calls = stack.map(position => layout.site(position).address)
  at = calls.pop() else panic("a stack ends at a prompt")
  conversation = Conversation { at, calls, values: program.variables.map(each => each.high) }
  packed = layout.pack(program, conversation)
  unpacked = layout.unpack(program, packed.number) else panic("it was refused")
  expect unpacked.at == at and unpacked.calls == calls
  packed.bits
}

test "no stack of a script takes more bits than the one that's found" {
  set_time_limit(120s)
  for seed in 0..3000 {
    program = random_program(seed)
    var budget = Budget(Size.largest(), program)
    layout = Layout(program, edit budget)
    most = all_stacks(layout, layout.bases()).map(stack => bits_at(stack, layout, program)).max()
    expect find_deepest(layout, program, edit budget).map(stack => bits_at(stack, layout, program))
      == most
  }
}
