// Checks a script's steps, and turns them into instructions.
//
// Steps are compiled from last to first. Each function is given the address to go on to, and
// returns the address at which its own code starts.

import ../failures { Mistake, Problem }
import ../steps { Choice, Condition, Step, Subroutine, Value, Variable }
import ./code { Address, Instruction, Operand, Program, Routine, Slot, is_scratch }
import ./labels { has_no_duplicate_label, has_no_label_read_as_more, has_no_misread_label }
import ./prompt { Branch, Expected, Prompt, SplitMenu }
import ./room as rooms { counted_question_room, line_room, prompt_room, question_room }
import ./screen_limit { Page, ScreenLimit, can_follow_lines, keeps_to_its_limit }
import ./template { Template }

pub data Definition {
  name: Text,
  parameters: List<Variable>,
  locals: List<Variable>,
  body: List<Step>,
}

type Compiler {
  program: Program = Program {},

  // Where each subroutine that's been compiled so far is in `program.routines`.
  subroutines: Map<Text, Size> = Map(),

  // The routine that's being compiled, and the variables that it can use.
  routine: Text = "main",
  scope: Map<Text, Slot> = Map(),

  // The address of the instruction that ends the routine.
  exit: Address = 0,

  // The address that follows the innermost loop around the current step.
  after_loop: Address? = none,

  // These slots hold partial results. No calculation spans a call or a prompt, so all share them.
  scratch: List<Slot> = [],
}
  claim @program.has_valid_ranges() and @program.has_valid_routines()
  claim every address in @program.finished_size()..@program.code.size {
    @can_place(@program.code[address], address)
  }
  claim every instruction in @program.code { @program.has_menu_for(instruction) }
  claim keeps_to_its_limit(@program)
  claim every _, routine in @subroutines { routine < @program.routines.size }
  claim every _, slot in @scope { slot < @program.variables.size }
  claim every slot in @scratch {
    slot < @program.variables.size and is_scratch(@program.variables[slot])
  }

pub fn compile(
  globals: [Variable],
  definitions: [Definition],
  main: [Step],
  take limit: ScreenLimit? = none,
) -> Program fails Mistake {
  claim if succeeds { result.is_well_formed() }
  claim if succeeds {
    result.screen_limit == old limit and keeps_to_its_limit(result)
  }

  var compiler = Compiler { program: Program { screen_limit: limit } }
  for at, global in globals {
    invariant compiler.is_between_routines() and compiler.program.variables.size == at

    _ = compiler.declare(global)
  }

  compiler.program.global_count = globals.size
  for definition in definitions { compiler.add_subroutine(definition) }

  compiler.add_main(main)
  take compiler.program
}

fn Compiler.add_subroutine(edit self, definition: Definition) fails Mistake {
  proved require @is_between_routines()

  claim if succeeds { @is_between_routines() }

  name = definition.name
  @routine = name
  if not template.is_name(name) { fail @mistake(:bad_name(name)) }
  if name == "main" or @subroutines.has(name) { fail @mistake(:duplicate_name(name)) }

  parameters = definition.parameters.map(parameter => @declare(parameter))
  locals = definition.locals.map(local => @declare(local))
  @exit = @emit(:leave)
  var entry = @block(definition.body, @exit)

  // Locals start afresh in each call, so they never take room in a token between calls.
  for slot in locals {
    entry = @emit(:store(:constant(@program.variables[slot].low), slot, entry))
  }

  for variable in definition.parameters + definition.locals {
    _ = @scope.swap_remove(variable.name)
  }

  // It can only be called from here on, which rules out recursion.
  @end_routine(entry, parameters)
  @subroutines[name] = @program.routines.size - 1
}

fn Compiler.add_main(edit self, body: [Step]) fails Mistake {
  proved require @is_between_routines()

  claim if succeeds { @program.is_well_formed() }

  @routine = "main"
  @exit = @emit(:finish)
  entry = @block(body, @exit)
  @end_routine(entry, [])
}

fn Compiler.end_routine(edit self, entry: Address, take parameters: List<Slot>) {
  proved require @can_go_to(entry)

  end = @program.code.size
  @program.routines.push(Routine { name: @routine, entry, first: @exit, end, parameters })
}

fn Compiler.declare(edit self, variable: Variable) -> Slot fails Mistake {
  Variable { name, low, high } = variable
  if not template.is_name(name) { fail @mistake(:bad_name(name)) }
  if @scope.has(name) { fail @mistake(:duplicate_name(name)) }

  // The number of values is a radix, which has to fit in a u64.
  if not 1 <= i128(high) - low + 1 <= u64.max_value() { fail @mistake(:bad_range(name)) }
  slot = @add_slot(variable)
  @scope[name] = slot
  slot
}

fn Compiler.block(edit self, body: [Step], next: Address) -> Address fails Mistake {
  proved require @can_go_to(next)

  claim if succeeds { @has_grown_from(old self) and @can_go_to(result) }

  var start = next
  for step in reverse body { start = @step(step, start) }
  start
}

fn Compiler.step(edit self, step: Step, next: Address) -> Address fails Mistake {
  proved require @can_go_to(next)

  claim if succeeds { @has_grown_from(old self) and @can_go_to(result) }

  match step {
    :say(text) => @say(text, next)
    :set(variable, value) => @assign(@slot_of(variable), value, next)
    :pause(text) => @prompt(text, :anything(next))
    :ask(variable, question) => @prompt(question, :number(@slot_of(variable), next))
    :menu(question, choices) => @menu(question, choices, next)
    :when(condition, then, otherwise) => {
      if_false = @block(otherwise, next)
      if_true = @block(then, next)
      @decide(condition, if_true, if_false)
    }
    :repeat(body) => @repeat(body, next)
    :exit_loop => @after_loop else fail @mistake(:exit_outside_loop)
    :call(subroutine, arguments) => @call(subroutine, arguments, next)
    :leave => @exit
    :finish => @emit(:finish)
  }
}

fn Compiler.say(edit self, text: Str, next: Address) -> Address fails Mistake {
  proved require @can_go_to(next)

  claim if succeeds { @has_grown_from(old self) and @can_go_to(result) }

  limit = @program.screen_limit else return @emit(:say(@template(text), next))
  var start = next
  for source in reverse limit.cut(text, word => @template(word).width(@program.variables)) {
    line = @template(source)
    room = line_room(line, @program.variables)
    if not limit.fits_with_more(room) { fail @mistake(:text_too_long(text)) }
    said = @emit(:say(line, start))
    start = @emit(:prompt(limit.break_before_line(source, room, said)))
  }

  start
}

fn Compiler.prompt(edit self, question: Str, take expects: Expected) -> Address fails Mistake {
  proved require expects.is_valid(
    @program.finished_size(),
    @program.code.size,
    @program.code.size,
    @program.variables.size,
  )
  proved require match expects {
    :anything(next) | :number(_, next) => @can_go_to(next)
    :choice(branches) => @can_offer(branches)
    else => false
  }

  claim if succeeds { @has_grown_from(old self) and @is_entry(result) }

  asked = Prompt { source: question, question: @template(question), expects }
  limit = @program.screen_limit else return @emit(:prompt(asked))
  room = prompt_room(asked, @program.variables)
  fits = if asked.expects is :anything(_) { limit.fits(room) } else { limit.fits_with_retry(room) }
  if not fits { fail @mistake(:prompt_too_long(question)) }
  address = @emit(:prompt(asked))
  @emit(:prompt(limit.break_before_prompt(question, room, address)))
}

fn Compiler.menu(edit self, question: Str, choices: [Choice], next: Address) -> Address
    fails Mistake {
  proved require @can_go_to(next)

  claim if succeeds { @has_grown_from(old self) and @can_go_to(result) }

  if choices.is_empty() { fail @mistake(:empty_menu(question)) }
  branches = choices.map(choice => {
    Branch { label: @template(choice.label), next: @block(choice.body, next) }
  })

  if labels.find_clash(question, choices, branches) is some(problem) { fail @mistake(problem) }
  @fit_menu(question, choices, branches)
}

// Makes a menu one prompt, or if that wouldn't fit on a screen, a prompt for each page.
fn Compiler.fit_menu(
  edit self,
  question: Str,
  choices: [Choice],
  take branches: List<Branch>,
) -> Address fails Mistake {
  proved require @can_go_to(@exit) and @can_offer(branches)
  proved require has_no_misread_label(branches) and has_no_duplicate_label(branches)

  claim if succeeds { @has_grown_from(old self) and @can_go_to(result) }

  limit = @program.screen_limit else return @prompt(question, :choice(branches))
  pages = limit.split(@template(question), branches, @program.variables)
  if pages.size == 1 { return @prompt(question, :choice(branches)) }

  menu = SplitMenu { branches, more_label: limit.more_label }
  if labels.find_page_turn(question, choices, menu) is some(problem) { fail @mistake(problem) }
  @split_menu(question, menu, pages.map(page => @page(question, choices, page, limit)), limit)
}

fn Compiler.page(self, question: Str, choices: [Choice], page: Page, limit: ScreenLimit) -> Template
    fails Mistake {
  claim if succeeds { @can_be_page(result, limit) }

  shown = @template(limit.page_text(question, choices, page))
  if not limit.fits_with_retry(question_room(shown, @program.variables)) {
    fail @mistake(:choice_too_long(question, choices[page.first].label))
  }

  shown
}

// Only the first page has a break before it, since turning a page starts a new screen.
fn Compiler.split_menu(
  edit self,
  source: Str,
  take menu: SplitMenu,
  pages: [Template],
  limit: ScreenLimit,
) -> Address {
  proved require @can_go_to(@exit) and @can_offer(menu.branches) and @program.screen_limit == limit
  proved require has_no_misread_label(menu.branches) and has_no_duplicate_label(menu.branches)
  proved require has_no_label_read_as_more(menu)
  proved require every page in pages { @can_be_page(page, limit) }

  claim @has_grown_from(old self) and @can_go_to(result)

  // The exit stands in for the first page, until that has an address.
  expects = Expected.last_page(@exit, Box.of(menu))
  last_page = @emit(:prompt(Prompt { source, question: pages[pages.size - 1], expects }))
  spec with_last_page = self
  var start = last_page
  for at in reverse 0..pages.size - 1 {
    invariant @has_grown_from(with_last_page) and last_page <= start
    invariant @program.code.get(start) is some(:prompt(page))
      and page.question == pages[at]
      and page.expects is :page(_, _) | :last_page(_, _)

    start = @emit(:prompt(Prompt { source, question: pages[at], expects: :page(start, last_page) }))
  }

  spec unfinished = @program.code
  if edit @program.code[last_page] is :prompt(Prompt { expects: :last_page(first_page, _), .. }) {
    first_page = start
  }

  proof screen_limit.can_finish_last_page(
    limit,
    unfinished,
    @program.variables,
    last_page,
    @program.code[last_page],
  )
  @emit(
    :prompt(limit.break_before_prompt(source, question_room(pages[0], @program.variables), start))
  )
}

fn Compiler.call(edit self, callee: Subroutine, arguments: [Value], next: Address) -> Address
    fails Mistake {
  proved require @can_go_to(next)

  claim if succeeds { @has_grown_from(old self) and @can_go_to(result) }

  routine = @subroutines.get(callee.name) else fail @mistake(:unknown_subroutine(callee.name))
  parameters = @program.routines[routine].parameters
  if arguments.size != parameters.size { fail @mistake(:wrong_argument_count(callee.name)) }

  var start = @emit(:call(routine, next))
  for at in reverse 0..arguments.size { start = @assign(parameters[at], arguments[at], start) }
  start
}

fn Compiler.repeat(edit self, body: [Step], next: Address) -> Address fails Mistake {
  proved require @can_go_to(next)

  claim if succeeds { @has_grown_from(old self) and @can_go_to(result) }

  outer = replace(edit @after_loop, next)
  bottom = @emit(:finish)  // This keeps a place until the top of the loop is known.
  top = @block(body, bottom)
  @program.code[bottom] = :again(top)
  @after_loop = outer
  top
}

fn Compiler.decide(edit self, condition: Condition, if_true: Address, if_false: Address) -> Address
    fails Mistake {
  proved require @can_go_to(if_true) and @can_go_to(if_false)

  claim if succeeds { @has_grown_from(old self) and @can_go_to(result) }

  match condition {
    :compare(comparison, left, right) => {
      left_operand = @operand(left, 0)
      right_operand = @operand(right, 1)
      branch = @emit(:branch(comparison, left_operand, right_operand, if_true, if_false))
      right_start = @calculate(right, 1, branch)
      @calculate(left, 0, right_start)
    }
    :all_of(parts) => {
      var start = if_true
      for part in reverse parts { start = @decide(part, start, if_false) }
      start
    }
    :any_of(parts) => {
      var start = if_false
      for part in reverse parts { start = @decide(part, if_true, start) }
      start
    }
    :none_of(parts) => {
      var start = if_true
      for part in reverse parts { start = @decide(part, if_false, start) }
      start
    }
  }
}

fn Compiler.assign(edit self, target: Slot, value: Value, next: Address) -> Address fails Mistake {
  proved require @can_go_to(next)

  claim if succeeds { @has_grown_from(old self) and @can_go_to(result) }

  variable = @program.variables[target]
  if value is :constant(number) and not variable.low <= number <= variable.high {
    fail @mistake(:out_of_range(variable.name, number))
  }

  source = @operand(value, 0)
  store = @emit(:store(source, target, next))
  @calculate(value, 0, store)
}

// Where a value can be found once `calculate`'s code for it has run, at the same depth.
fn Compiler.operand(edit self, value: Value, depth: Size) -> Operand fails Mistake {
  match value {
    :constant(number) => :constant(number)
    :variable(variable) => :slot(@slot_of(variable))
    :computed(_, _, _) => :slot(@scratch_slot(depth))
  }
}

// The code leaves the scratch slots below `depth` alone.
fn Compiler.calculate(edit self, value: Value, depth: Size, next: Address) -> Address
    fails Mistake {
  proved require @can_go_to(next)

  claim if succeeds { @has_grown_from(old self) and @can_go_to(result) }

  :computed(operator, left, right) = value else return next
  left_operand = @operand(left, depth)
  right_operand = @operand(right, depth + 1)
  target = @scratch_slot(depth)
  last = @emit(:compute(operator, left_operand, right_operand, target, next))
  right_start = @calculate(right, depth + 1, last)
  @calculate(left, depth, right_start)
}

fn Compiler.scratch_slot(edit self, depth: Size) -> Slot {
  claim @has_grown_from(old self) and result == @scratch[depth]

  for _ in @scratch.size..=depth {
    slot = @add_slot(Variable { name: "", low: Int.min_value(), high: Int.max_value() })
    @scratch.push(slot)
  }

  @scratch[depth]
}

fn Compiler.template(self, text: Str) -> Template fails Mistake {
  claim if succeeds { result.shows_only_below(@program.variables.size) }

  template.parse(text, name => @slot_named(name))
}

fn Compiler.slot_of(self, variable: Variable) -> Slot fails Mistake {
  slot = @slot_named(variable.name)
  if @program.variables[slot] != variable { fail @mistake(:unknown_variable(variable.name)) }
  slot
}

fn Compiler.slot_named(self, name: Str) -> Slot fails Mistake {
  @scope.get(name) else fail @mistake(:unknown_variable(name))
}

fn Compiler.add_slot(edit self, take variable: Variable) -> Slot {
  proved require variable.low <= variable.high

  proof if @program.screen_limit is some(limit) {
    screen_limit.can_add_variable(limit, @program.code, @program.variables, variable)
  }

  @program.variables.push(variable)
  @program.variables.size - 1
}

fn Compiler.emit(edit self, take instruction: Instruction) -> Address {
  proved require @can_place(instruction, @program.code.size) and @program.has_menu_for(instruction)
  proved require if @program.screen_limit is some(limit) {
    limit.allows(instruction, @program.code, @program.variables)
  }

  proof if @program.screen_limit is some(limit) {
    screen_limit.can_add_instruction(limit, @program.code, @program.variables, instruction)
  }

  @program.code.push(instruction)
  @program.code.size - 1
}

fn Compiler.mistake(self, take problem: Problem) -> Mistake {
  Mistake { subroutine: @routine, problem }
}

// The rest of this file is only for the proofs.

spec fn Compiler.is_between_routines(self) -> Bool {
  @program.finished_size() == @program.code.size and @after_loop is none
}

// Whether this address, and those that `leave` and `exit_loop` go to, are places where a step can
// start.
spec fn Compiler.can_go_to(self, address: Int) -> Bool {
  @exit == @program.finished_size()
    and @is_entry(@exit)
    and @is_entry(address)
    and if @after_loop is some(next) { @is_entry(next) }
}

// Whether it's in the current routine, and doesn't come just after a break.
spec fn Compiler.is_entry(self, address: Int) -> Bool {
  @program.finished_size() <= address < @program.code.size
    and (@program.screen_limit is none or can_follow_lines(@program.code, address))
}

spec fn Compiler.can_offer(self, branches: [Branch]) -> Bool {
  every branch in branches {
    @is_entry(branch.next) and branch.label.shows_only_below(@program.variables.size)
  }
}

spec fn Compiler.can_be_page(self, page: Template, limit: ScreenLimit) -> Bool {
  page.shows_only_below(@program.variables.size)
    and limit.counted_retry_room() + counted_question_room(page, @program.variables)
      <= limit.max_width + 1
}

spec fn Compiler.can_place(self, instruction: Instruction, address: Int) -> Bool {
  first = @program.finished_size()
  instruction.is_valid(
    first, address, @program.code.size, @program.routines.size, @program.variables,
  ) and (address == first or instruction is not :leave)
}

// Whether it's in the same routine and loop, and has only added instructions and slots.
spec fn Compiler.has_grown_from(self, earlier: Compiler) -> Bool {
  earlier.program.code.is_prefix_of(@program.code)
    and earlier.program.variables.size <= @program.variables.size
    and @program.routines == earlier.program.routines
    and @program.screen_limit == earlier.program.screen_limit
    and @exit == earlier.exit
    and @after_loop == earlier.after_loop
}
