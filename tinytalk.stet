// A menu script machine that packs a paused conversation into a short token.

pub module

import ./failures
import ./machine/budget { Budget }
import ./machine/code { Program }
import ./machine/compile { Definition }
import ./machine/deepest { find_deepest }
import ./machine/footprint
import ./machine/layout as layouts { Layout, Position }
import ./machine/liveness
import ./machine/meaning { Outcome, State }
import ./machine/run { Conversation, is_reported_as }
import ./machine/screen_limit { ScreenLimit }
import ./machine/width
import ./steps { Step, Subroutine, Variable }
import ./tokens/radix
import ./tokens/token as tokens

part proofs/limit, proofs/resuming, proofs/screens

pub type Footprint = footprint.Footprint
pub type Held = footprint.Held
pub type TokenTooLong = failures.TokenTooLong
pub type TooHardToMeasure = failures.TooHardToMeasure
pub type Mistake = failures.Mistake
pub type Problem = failures.Problem
pub type Fault = failures.Fault
pub type Cause = failures.Cause
pub type BadToken = failures.BadToken

pub data Options {
  // The line that's shown above a question that has to be asked again. It may be empty.
  retry_text: Text = "Sorry, please try again.",

  // How much work it may take to get to the next prompt, which keeps a loop that never does from
  // hanging the service or filling its memory. Each byte that's said counts as one, and so does
  // each arithmetic operation, comparison, setting of a variable, call, return and repeat of a
  // loop.
  max_work: Size = 10_000_000,

  // How much work `build` may do to find the longest token, before it gives up. It's counted and
  // not timed. At the default, giving up takes a few seconds at most, and less than 1 GB.
  // machine/budget.stet says what's counted.
  max_build_work: Size = 80_000_000,

  // The most characters that a screen may have, where each of ^ { } [ ] \ | ~ € and any character
  // past U+FFFF counts as two. What doesn't fit waits for the next reply. If there's a limit, then
  // changing it, `more_label` or `retry_text` makes old tokens bad.
  screen_limit: Size? = none,

  // A screen that has more to come ends with "0. " and this label, which is shown as it's written.
  more_label: Text = "More",
}

// Collects a script's declarations.
pub type Builder { globals: List<Variable> = [], definitions: List<Definition> = [] }

pub fn Builder.new() -> Builder { Builder {} }

// Declares a variable that the whole script can use. It starts at `low`.
pub fn Builder.global(edit self, name: Str, low: Int, high: Int) -> Variable {
  @globals.push(Variable { name, low, high })
  Variable { name, low, high }
}

// Defines a subroutine, which main and later subroutines can call. It can use the globals, its
// parameters and its locals. To hand an answer back, it sets a global.
pub fn Builder.subroutine(
  edit self,
  name: Str,
  take parameters: List<Variable> = [],
  take locals: List<Variable> = [],
  take body: List<Step>,
) -> Subroutine {
  @definitions.push(Definition { name, parameters, locals, body })
  Subroutine { name }
}

// Checks the script whose conversations run the steps in `main`. It's refused if any prompt's token
// would have more than `token_limit` characters, or if it takes too much work to find that out.
pub fn Builder.build(self, token_limit: Size, main: [Step], options: Options = Options {}) -> Script
    fails Mistake | TokenTooLong | TooHardToMeasure {
  claim if succeeds {
    result.token_limit == token_limit and result.options == options
  }

  claim if fails TokenTooLong(refusal) { refusal.deepest.token_size > refusal.limit == token_limit }

  limit = options.screen_limit.map(max_width => {
    ScreenLimit { max_width, more_label: options.more_label, retry_text: options.retry_text }
  })

  program = compile.compile(@globals, @definitions, main, limit)
  var budget = Budget(options.max_build_work, program)
  layout = Layout(program, edit budget)
  deepest = measure(layout, program, edit budget)
  if deepest is some(worst) and worst.token_size > token_limit {
    fail TokenTooLong { limit: token_limit, deepest: worst }
  }

  Script { fingerprint: program.fingerprint(), program, layout, options, token_limit, deepest }
}

fn measure(layout: Layout, program: Program, edit budget: Budget) -> Footprint?
    fails TooHardToMeasure {
  proved require layout.describes(program)

  claim if succeeds { is_longest(result, layout, program) }

  deepest = try find_deepest(layout, program, edit budget)
  prove every stack: List<Position> {
    if layout.is_stack(stack) {
      footprint.size_at(stack, layout, program) <= footprint.size_at(deepest, layout, program)
    }
  } by {
    radix.bit_width_grows(
      layout.count_at(program, stack) - 1,
      layout.count_at(program, deepest) - 1,
    )
  }

  footprint.describe(deepest, layout, program)
}

// A script never changes once it's built, so one can serve any number of conversations at once.
pub type Script {
  program: Program,
  layout: Layout,
  fingerprint: u64,
  options: Options,
  pub readonly token_limit: Size,

  // The prompt, break or page with the longest token, or none if the script can never wait.
  pub readonly deepest: Footprint?,
}
  claim @layout.describes(@program) and is_longest(@deepest, @layout, @program)
  claim if @deepest is some(longest) { longest.token_size <= @token_limit }
  claim is_fitted_to(@options, @program)

// The text is for the phone, and the token is for the gateway to send back with the next reply.
// There's no token once the conversation has ended.
pub data Screen { text: Text, token: Text? }

// Begins a conversation, and returns its first screen.
pub fn Script.start(self) -> Screen fails Fault {
  claim never panics
  claim terminates
  claim if succeeds and result.token is some(next) { next.size <= @token_limit }
  claim if succeeds { @has_room_for(result) }
  claim if succeeds {
    @shows(result, @first_outcome()) and @wastes_no_room(result, @first_outcome())
  }

  claim if fails Fault(fault) { @reports(fault, @first_outcome()) }

  proof first_screen_fits(self)
  @next_screen(Conversation.new(@program))
}

// Goes on from the screen that came with this token. If the reply isn't an answer to that screen's
// question, the question is asked again, with the same token.
pub fn Script.resume(self, token: Str, reply: Str) -> Screen fails BadToken | Fault {
  claim never panics
  claim terminates
  claim if succeeds and result.token is some(next) { next.size <= @token_limit }
  claim if succeeds { @has_room_for(result) }
  claim (fails BadToken) == (@state_in(token) is none)
  claim if succeeds and @state_in(token) is some(kept) {
    if meaning.answered(@program, kept, reply) is some(next) {
      @wastes_no_room(result, @outcome_from(next))
    } else {
      result.token == token
    }
  }

  // It does just what the conversation would if it had stayed in memory, and its next token stands
  // for that conversation in turn.
  claim every paused: State {
    if @stands_for(token, paused) {
      (if succeeds { @shows(result, @outcome_after(paused, reply)) })
        and if fails Fault(fault) { @reports(fault, @outcome_after(paused, reply)) }
    }
  }

  var conversation = @conversation_in(token) else fail BadToken {}
  proof token_is_enough(self, token, conversation.state(), reply)
  proof next_screen_fits(self, conversation.state(), reply)
  if conversation.answer(@program, reply) { return @next_screen(conversation) }
  @retry_screen(conversation, token)
}

// Says where a token's conversation is waiting, and which variables the token holds.
pub fn Script.inspect(self, token: Str) -> Footprint fails BadToken {
  claim never panics
  claim terminates
  claim (fails BadToken) == (@state_in(token) is none)
  claim if succeeds and @state_in(token) is some(kept) { result.token_size == @size_for(kept) }

  conversation = @conversation_in(token) else fail BadToken {}
  proof layouts.waits_at_a_stack(@layout, @program, conversation.state())
  footprint.describe(@layout.stack_of(conversation), @layout, @program)
}

fn Script.conversation_in(self, token: Str) -> Conversation? {
  claim if result is some(conversation) { @layout.can_wait(@program, conversation.state()) }
  claim @state_in(token)
    == if result is some(conversation) { some(conversation.state()) } else { none }

  if token.size > @token_limit { return none }
  @layout.unpack(@program, try tokens.read(token, @fingerprint))
}

fn Script.next_screen(self, take from: Conversation) -> Screen fails Fault {
  proved require @layout.can_run(@program, from.state())

  spec meant = @outcome_from((old from).state())
  claim if succeeds { @shows(result, meant) and @wastes_no_room(result, meant) }
  claim if fails Fault(fault) { @reports(fault, meant) }

  proof ends_well(self, from.state())
  var conversation = take from, text = ""
  token: Text? = match conversation.run(@program, @options.max_work, edit text) {
    :waiting => @token_for(conversation)
    :finished => none
  }

  Screen.of_lines(text, token)
}

fn Script.retry_screen(self, conversation: Conversation, token: Str) -> Screen {
  proved require @layout.can_wait(@program, conversation.state())
    and @stands_for(token, conversation.state())

  claim @shows(result, @retry_outcome(conversation.state())) and result.token == token

  var text = if @options.retry_text.is_empty() { "" } else { "{@options.retry_text}\n" }
  @program.prompt_at(conversation.at).add_to(edit text, conversation.values)
  Screen.of_lines(text, token)
}

fn Script.token_for(self, conversation: Conversation) -> Text {
  proved require @layout.can_wait(@program, conversation.state())

  claim @stands_for(result, conversation.state())
  claim result.size == @size_for(conversation.state()) <= @token_limit

  packed = @layout.pack(@program, conversation)
  proof number_is_enough(self, conversation.state(), packed.number.value())
  proof fits_the_limit(self, conversation.state())
  tokens.write(packed, @fingerprint)
}

fn Screen.of_lines(take lines: Text, take token: Text?) -> Screen {
  claim result.token == old token
  claim if (old lines).last() == '\n' { result.text + "\n" == old lines }

  var text = take lines
  _ = text.pop()  // The last line needs no newline.
  Screen { text, token }
}
