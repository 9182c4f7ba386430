// What it means for code to keep to a screen limit, and why the compiler's edits leave that true.

part of screen_limit

pub spec fn keeps_to_its_limit(program: Program) -> Bool {
  if program.screen_limit is some(limit) {
    limit.allows_all(program.code, program.variables)
      and every routine in program.routines { can_follow_lines(program.code, routine.entry) }
  }
}

pub spec fn ScreenLimit.allows_all(self, code: [Instruction], variables: [Variable]) -> Bool {
  opaque

  every instruction in code { @allows(instruction, code, variables) }
}

// A line or a prompt is reached only through its break, or for a page, by a reply.
pub spec fn ScreenLimit.allows(
  self,
  instruction: Instruction,
  code: [Instruction],
  variables: [Variable],
) -> Bool {
  :prompt(asked) = instruction
    else return every next in instruction.successors() { can_follow_lines(code, next) }

  if asked.expects is :more(check) {
    return is_at_most(asked, @counted_more_room(), variables)
      and @is_kept_by(check, code, variables)
  }

  above = if asked.expects is :anything(_) { 0 } else { @counted_retry_room() }
  is_at_most(asked, @max_width + 1 - above, variables)
    and every next in instruction.successors() { next < code.size and code[next] is not :say(_, _) }
}

// Whether an empty screen gets past the break, and any that does has room for what's next.
spec fn ScreenLimit.is_kept_by(
  self,
  check: Break,
  code: [Instruction],
  variables: [Variable],
) -> Bool {
  check.room <= check.usable_width + 1 and match code.get(check.next) {
    some(:say(line, _)) => line.shows_only_below(variables.size)
      and line.counted_width(variables) < check.room
      and check.usable_width + @counted_more_room() <= @max_width
    some(:prompt(asked)) => asked.expects is not :more(_)
      and is_at_most(asked, check.room, variables)
      and check.usable_width <= @max_width
    else => false
  }
}

pub spec fn ScreenLimit.counted_more_room(self) -> Int { counted_width("0. " + @more_label) + 1 }

pub spec fn ScreenLimit.counted_retry_room(self) -> Int {
  if @retry_text.size == 0 { 0 } else { counted_width(@retry_text) + 1 }
}

spec fn is_at_most(asked: Prompt, room: Int, variables: [Variable]) -> Bool {
  asked.shows_only_below(variables.size) and counted_prompt_room(asked, variables) <= room
}

// Whether the instruction at this address shows nothing, or only the More line.
pub spec fn can_follow_lines(code: [Instruction], address: Int) -> Bool {
  match code.get(address) {
    none | some(:say(_, _)) => false
    some(:prompt(asked)) => asked.expects is :more(_)
    else => true
  }
}

pub proof fn can_add_variable(
  limit: ScreenLimit,
  code: [Instruction],
  variables: [Variable],
  added: Variable,
) {
  require limit.allows_all(code, variables)

  claim limit.allows_all(code, variables + [added])

  prove every asked: Prompt {
    if asked.shows_only_below(variables.size) {
      counted_prompt_room(asked, variables + [added]) == counted_prompt_room(asked, variables)
    }
  }
}

pub proof fn can_add_instruction(
  limit: ScreenLimit,
  code: [Instruction],
  variables: [Variable],
  added: Instruction,
) {
  require limit.allows_all(code, variables) and limit.allows(added, code, variables)

  claim limit.allows_all(code + [added], variables)
}

// A menu's last page is finished once its first page has an address.
pub proof fn can_finish_last_page(
  limit: ScreenLimit,
  code: [Instruction],
  variables: [Variable],
  address: Address,
  finished: Instruction,
) {
  require limit.allows_all(code, variables) and address < code.size
  require code[address] is :prompt(before)
    and finished is :prompt(after)
    and before.question == after.question
    and before.expects is :last_page(_, menu)
    and after.expects is :last_page(first_page, same)
    and same == menu
    and code.get(first_page) is some(:prompt(_))

  claim limit.allows_all(code.with_item_at(address, finished), variables)
}
