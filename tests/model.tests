// A plain version of the machine. It walks the steps as they were written, and keeps everything in
// memory, so it has no compiler, no liveness and no tokens. It needs each variable of a script to
// have a different name, so a local's has its subroutine's in front, as in quiz.answer.

import tinytalk { Cause, Options }
import unicode
import tinytalk/steps { Choice, Condition, Step, Value, Variable }
import ./model_screens { Screens }

pub data Routine { parameters: List<Variable>, locals: List<Variable>, body: List<Step> }
pub data Source { globals: List<Variable>, routines: Map<Text, Routine>, main: List<Step> }

pub fn Source.variables(self) -> List<Variable> {
  @globals + @routines.values().flat_map(routine => routine.parameters + routine.locals)
}

// A name or a text as the script has it, with no subroutine in front of a local's name.
pub fn Source.unqualified(self, text: Str) -> Text {
  var plain: Text = text
  for name, _ in @routines { plain = plain.replace("{name}.", "") }
  plain
}

// An agenda is all that's left to do, with the next thing last.
pub type Task = run(Step) | go_round(List<Step>) | begin_call | end_call(Text)
pub type Agenda = List<Task>

pub fn with_steps(take agenda: Agenda, body: [Step]) -> Agenda {
  agenda + body.reversed().map(step => Task.run(step))
}

// The agenda once its next task is done. For a condition or a menu, `way` says which branch to
// take.
pub fn advanced(source: Source, take agenda: Agenda, way: Size) -> Agenda {
  var rest = take agenda
  match rest.pop() else panic("nothing is left to do") {
    :run(:when(_, then, otherwise)) => with_steps(rest, if way == 0 { then } else { otherwise })
    :run(:menu(_, choices)) => with_steps(rest, choices[way].body)
    :run(:repeat(body)) | :go_round(body) => with_steps(rest + [Task.go_round(body)], body)
    :run(:exit_loop) =>
      rest[..rest.find_last_where(task => task is :go_round(_)) else panic("no loop")]
    :run(:leave) => if rest.find_last_where(task => task is :end_call(_)) is some(at) {
      rest[..=at]
    } else {
      []
    }
    :run(:finish) => []
    :run(:call(subroutine, arguments)) => {
      routine = source.routines.get(subroutine.name) else panic("it isn't defined")
      copies = List.filled_by(arguments.size, at => Step.set(routine.parameters[at], arguments[at]))
      resets = routine.locals.map(local => Step.set(local, :constant(local.low)))
      inside = with_steps(rest + [Task.end_call(subroutine.name)], resets + routine.body)
      with_steps(inside + [Task.begin_call], copies)
    }
    :run(:say(_) | :set(_, _) | :pause(_) | :ask(_, _)) | :begin_call | :end_call(_) => rest
  }
}

pub data Model {
  agenda: Agenda,
  values: Map<Text, Int>,
  screens: Screens,
  max_work: Size,
  work: Int = 0,
  is_at_break: Bool = false,
  page: Size = 0,
}

// With a screen limit, the source's said text has to have been cut.
pub fn Model.new(source: Source, options: Options = Options {}) -> Model {
  values = Map.of(source.variables(), variable => (variable.name, variable.low))
  screens = Screens { options, variables: source.variables() }
  Model { agenda: with_steps([], source.main), values, screens, max_work: options.max_work }
}

// Runs to the next prompt or the end, and returns the screen.
pub fn Model.run(edit self, source: Source) -> Text fails Cause {
  // What fits goes by the lines as they're written, before their variables are filled in.
  var lines = List<Text>(), written = List<Text>()
  (@work, @is_at_break, @page) = (0, false, 0)
  while copy @agenda.last() is some(task) {
    var way = 0
    match task {
      :run(:say(text)) => {
        if not @screens.fit(written + [text] + @screens.more()) { return @break_after(lines) }
        line = @filled(text)
        @spend(line.size + 1)
        lines.push(line)
        written.push(text)
      }
      :run(:set(variable, value)) => {
        number = @evaluate(value)
        if number < variable.low or number > variable.high {
          fail :out_of_range(source.unqualified(variable.name), number)
        }

        @values[variable.name] = number
        @spend(1)
      }
      :run(:when(condition, _, _)) => way = if @holds(condition) { 0 } else { 1 }
      :run(:pause(_) | :ask(_, _) | :menu(_, _)) => {
        if not @screens.fit(written + @question()) { return @break_after(lines) }
        return (lines + [@shown(@question())]).join("\n")
      }
      :begin_call | :end_call(_) | :go_round(_) => @spend(1)
      else => {}
    }

    @agenda = advanced(source, replace(edit @agenda, []), way)
  }

  @shown(lines)
}

fn Model.break_after(edit self, lines: [Text]) -> Text {
  @is_at_break = true
  (lines + @screens.more()).join("\n")
}

// Unicode has each script's digits in order, from 0 to 9. These are pairs of first and last codes.
pub const digit_ranges: List<Int> = unicode.category_ranges("Nd") else panic("Nd is a category")

// A reply or a label with no difference left that doesn't count.
pub fn plain_form(text: Str) -> Text {
  var plain = ""
  for character in text.trim().chars {
    code = Int(character)
    match digit_ranges.chunks(2).first_where(range => range[0] <= code <= range[1]) {
      some(range) => plain.add_int((code - range[0]) % 10)
      none => plain.push_char(unicode.fold_char(character))
    }
  }

  plain
}

// The same without its closing marks, unless they're all that it has.
pub fn bare_form(text: Str) -> Text {
  plain = plain_form(text).char_list()
  last = plain.find_last_where(each => not ".,!?)।۔。 \t\n\r\u{C}".contains("{each}"))
  plain[..if last is some(at) { at + 1 } else { plain.size }].map(each => "{each}").join("")
}

// Returns the next screen.
pub fn Model.reply(edit self, source: Source, reply: Str) -> Text fails Cause {
  if @is_at_break { return @run(source) }

  var way = 0
  match (@agenda[@agenda.size - 1], bare_form(reply).to_int()) {
    (:run(:pause(_)), _) => {}
    (:run(:ask(variable, _)), some(number)) if variable.low <= number <= variable.high => {
      @values[variable.name] = number
    }
    (:run(:menu(_, choices)), some(number)) if 1 <= number <= choices.size => way = number - 1
    (:run(:menu(_, choices)), number) => {
      is_more = number == 0 or bare_form(reply) == bare_form(@screens.options.more_label)
      if is_more and @pages().size > 1 {
        @page = (@page + 1) % @pages().size
        return @shown(@question())
      }

      labels = choices.map(choice => @filled(choice.label))
      way = labels.find_where(label => plain_form(label) == plain_form(reply))
        else labels.find_where(label => bare_form(label) == bare_form(reply))
        else return @retry()
    }
    else => return @retry()
  }

  @agenda = advanced(source, replace(edit @agenda, []), way)
  @run(source)
}

fn Model.spend(edit self, work: Int) fails Cause {
  @work += work
  if @work > @max_work { fail :too_much_work(@max_work) }
}

fn Model.retry(self) -> Text { @shown(@screens.retry() + @question()) }
fn Model.shown(self, lines: [Text]) -> Text { @filled(lines.join("\n")) }
fn Model.question(self) -> List<Text> { @pages()[@page] }

fn Model.pages(self) -> List<List<Text>> {
  match @agenda[@agenda.size - 1] {
    :run(:pause(text) | :ask(_, text)) => [[text]]
    :run(:menu(text, choices)) => @screens.pages(text, choices) else panic("it wouldn't build")
    else => panic("it isn't at a prompt")
  }
}

pub fn Model.filled(self, text: Str) -> Text {
  var filled: Text = text
  for name, number in @values { filled = filled.replace("<{name}>", "{number}") }
  filled
}

fn Model.evaluate(edit self, value: Value) -> Int fails Cause {
  match value {
    :constant(number) => number
    :variable(variable) => @values.get(variable.name) else panic("it isn't declared")
    :computed(operator, left, right) => {
      (a, b) = (i128(@evaluate(left)), i128(@evaluate(right)))
      exact = match operator {
        :plus => a + b
        :minus => a - b
        :times => a * b
        :divided_by | :remainder if b == 0 => fail :division_by_zero
        :divided_by => a / b
        :remainder => a % b
      }

      answer = Int.of(exact) else fail :overflow
      @spend(1)
      answer
    }
  }
}

fn Model.holds(edit self, condition: Condition) -> Bool fails Cause {
  match condition {
    :compare(comparison, left, right) => {
      (a, b) = (@evaluate(left), @evaluate(right))
      @spend(1)
      match comparison {
        :equal => a == b
        :unequal => a != b
        :below => a < b
        :at_most => a <= b
        :above => a > b
        :at_least => a >= b
      }
    }
    :all_of(parts) => parts.all(part => @holds(part))
    :any_of(parts) => parts.any(part => @holds(part))
    :none_of(parts) => not parts.any(part => @holds(part))
  }
}
