# tinytalk
tinytalk is a Stet package that runs quizzes and menus over text messages, with no stored sessions.

You write a *script* of questions and steps. Whenever the script waits for a reply, tinytalk packs
the conversation into a short *token*, such as `AvMel`, which your text message gateway holds. That
token and the next reply are all that it needs to make the next screen. A token holds only the
variables that can still be read, and a script whose tokens could be too long for your gateway is
refused when it's built.

## Write a quiz
Make a program, and add the package to it:

```sh
stet new quiz tool empty
cd quiz
stet add PATH/TO/THIS/FOLDER civic/tinytalk
```

Put this in src/main.stet:

```stet
import civic/tinytalk { BadToken, Builder, Screen, Script }
import civic/tinytalk/steps { Numeric, ask, call, choice, local, menu, say, set, when }

fn build_quiz() -> Script {
  var builder = Builder.new()
  score = builder.global("score", 0, 2)
  age = local("age", 1, 120)
  quiz = builder.subroutine("quiz", locals: [age], body: [
    ask(age, "From what age can you vote?"),
    when(age.equals(18), [set(score, score.plus(1))], otherwise: [say("It's 18, not <age>.")]),
    menu("Is your ballot secret?", [choice("Yes", [set(score, score.plus(1))]), choice("No")]),
  ])

  builder.build(token_limit: 24, main: [call(quiz), say("You scored <score> of 2.")])
}

// A service calls this for each message, with the token that the gateway was holding, if any.
fn respond(script: Script, token: Text?, message: Str) -> Screen {
  held = token else return script.start()
  script.resume(held, message) catch BadToken(_) { script.start() }
}

// This plays the parts of the voter and the gateway.
fn main() {
  script = build_quiz()
  var token: Text? = none
  for message in ["Hi", "21", "yes"] {
    screen = respond(script, token, message)
    token = screen.token
    Console.print("> {message}\n{screen.text}\n[token: {token else "none"}]\n")
  }
}
```

Then `stet run src/main.stet` prints:

```
> Hi
From what age can you vote?
[token: BAzGZ]

> 21
It's 18, not 21.
Is your ballot secret?
1. Yes
2. No
[token: AvMel]

> yes
You scored 1 of 2.
[token: none]
```

There's a larger script in demo/, in a program that exits after each message. To try it, run
`stet build demo/main.stet -o tmp/demo` in this folder. Then `tmp/demo` prints the first screen and
its token, and `tmp/demo DAXhK quiz` goes on from there.

## Serve it
Build the script once, when your service starts, and give `build` the longest token that your
gateway can hold. One script can serve any number of conversations at once. Call `start` for a new
conversation, and `resume` for each reply. Both return a screen, whose `text` is for the phone and
whose `token` is for the gateway. When there's no token, the conversation has ended.

- **The last screen can have no text,** and your service has to be ready for that. It happens when
  nothing is said after the last reply, or when text that's cut to fit a screen ends in a space.
- **Screens can be any length unless you set a screen limit.** The section on fitting screens shows
  how to keep each to one text message.
- **Any change to a script, even to its wording, makes its old tokens bad.** Upgrading this package
  doesn't.
- **A token is neither secret nor signed.** Whoever holds one can read it, replay it or forge
  another, so let only a gateway that you trust hold them.

These are the ways that a call can fail. Each failure prints as a sentence for your log.

| Failure | From | What it means |
|-|-|-|
| `Mistake` | `build` | The script has something with no meaning, such as an unknown variable, or a label that could be misread, or text that can't fit the screen limit. |
| `TokenTooLong` | `build` | A token would be over the limit. The failure names the question or line, the calls that lead to it, and the variables that it holds, widest first. |
| `TooHardToMeasure` | `build` | Finding the longest token took more than `Options.max_build_work`. The failure names the subroutine that took the most work. |
| `BadToken` | `resume`, `inspect` | The token is damaged, or is from another script. Start the conversation again. |
| `Fault` | `start`, `resume` | The script left a variable's range, overflowed, divided by zero, or went past `Options.max_work` (ten million operations and bytes of text) without a prompt. There's no next screen. |

## The steps of a script
| Step | What it does |
|-|-|
| `say(text)` | Adds a line to the screen. In any text, `<name>` is a variable's value and `<<` is a `<`. |
| `ask(variable, question)` | Waits for a number in the variable's range. |
| `menu(question, [choice(label, steps), …])` | Waits for a choice's number or label, and runs its steps. |
| `pause(text)` | Waits for any reply. |
| `set(variable, value)` | Sets the variable. Values have `plus`, `minus`, `times`, `divided_by` and `remainder`. |
| `when(condition, steps, otherwise: steps)` | Runs one list of steps or the other. Conditions come from `equals`, `differs_from`, `is_below`, `is_at_most`, `is_above` and `is_at_least`, and combine with `all_of`, `any_of` and `none_of`. |
| `repeat(steps)`, `repeat_while(condition, steps)`, `exit_loop()` | Runs the steps again and again, until the condition is false or a step leaves the loop. |
| `call(subroutine, [3.value(), age.plus(1)])`, `leave()` | Calls an earlier subroutine, or returns early. To hand an answer back, set a global. |
| `finish()` | Ends the conversation, so the screen has no token. |

A step that waits for a reply is a *prompt*. If a reply isn't an answer, the voter gets the *retry
line*, `Options.retry_text`, and then the question again, with the same token.

A variable is a whole number, and starts at the low end of its range. A narrower range makes for
shorter tokens. A subroutine can call only those that were defined before it, and so never itself.

## Fitting screens in a text message
Give `build` a screen limit, and no screen will be longer. Without one, nothing is cut or split. A
screen that has more to come ends with the *More line*, which is "0. More" unless you give a label.

```stet
options = tinytalk.Options { screen_limit: 70, more_label: "Zaidi" }
script = builder.build(token_limit: 24, main: [menu("County?", counties)], options: options)
```

If `counties` has a choice for each of seven counties, the voter gets these three pages:

```
County?          County?          County?
1. Mombasa       3. Kilifi        6. Wajir
2. Kwale         4. Lamu          7. Mandera
0. Zaidi         5. Garissa
                 0. Zaidi
```

**Choose 160** if all your text, with the retry line and the More label, is in the GSM 7-bit
alphabet, as plain English and Swahili are. **Otherwise choose 70.** One character outside that
alphabet is enough, such as a Cyrillic letter, an í, an emoji or a curly quote, and `build` doesn't
look for them. If your gateway adds anything to a message, take that off the limit.

- **Counting.** A character or a line break counts one. Each of `^ { } [ ] \ | ~ €`, and any
  character past U+FFFF, counts two. A variable counts as its widest value.
- **A said line** joins the screen if the More line would still fit after it. Otherwise the screen
  *breaks*: it ends with the More line, and no later step runs until the next reply, which can be
  anything. Text that's too long for any screen is cut into lines, at spaces and line breaks.
- **A prompt** joins the screen if it fits, and otherwise the screen breaks before it.
- **A menu** that doesn't fit with the retry line is split into pages. On any page, a reply is read
  as any choice's number, then as 0 or the More label, and then as any choice's label. The last page
  turns to the first, and a retry repeats the same page.

`build` fails with a `Mistake` for text that can't be made to fit, even if no conversation could get
to it.

| Problem | When |
|-|-|
| `text_too_long` | A said word doesn't fit with the More line. |
| `prompt_too_long` | A pause doesn't fit alone, or an `ask` or a menu of one choice doesn't fit with the retry line. |
| `choice_too_long` | A choice fits on no page, with its question and the retry line. |

## How replies are read
A menu takes a reply as a choice's number first, and then as a label that matches. Labels
ignore case in every alphabet, by Unicode's simple case folding, but accents count: "SÍ" is "Sí",
and "si" isn't. In a reply or a label, a decimal digit of any script counts as its ASCII digit, so
"١٨" is 18. Screens show labels as they were written, and numbers in ASCII digits.

The **closing marks** are `.` `,` `!` `?` `)`, and the full stops `।` (U+0964), `۔` (U+06D4) and `。`
(U+3002). Any number of them are ignored at the end of a reply, a label or the More label, and so is
ASCII whitespace before or among them. So "1)", "Yes!" and "18." are answers, and "where do i vote"
picks "Where do I vote?".

Marks at the start or in the middle still count, and so does other punctuation, so "1.5" and "1,000"
aren't numbers. A reply or a label that has only marks and whitespace keeps its marks.

`build` reads each label as it would a reply, and refuses a menu in which one could be taken for
something else, even if no conversation could get to it. The `Mistake` names the subroutine, the
question and the first such label.

| Problem | When a label |
|-|-|
| `duplicate_label` | Reads the same as an earlier one, as with "Vote?" and "vote". It gives both choices' numbers. |
| `misread_label` | Reads as another choice's number, as with "0.", "1." and "2.". It may be its own choice's number, or no choice's. |
| `label_read_as_more` | Reads as 0 or the More label, as "More..." does, in a menu that's split into pages. |

**A label that shows a variable can't be judged,** so it's allowed. It may lose to a choice's
number, to another label, or to turning the page. If `<n>` and "None" are shown as "1. 2" and "2.
None", the reply 2 picks "None". If n is 0, the reply 0 picks `<n>` only while its menu isn't split.
Where several labels match, one that also matches with its marks is picked, and otherwise the first.

## Tokens
A token has the characters `A-Z a-z 0-9 - _`. It spells one mixed-radix number, whose digits are the
conversation's return points and the variables that can still be read. Each character holds six
bits, apart from the last four, which are a check that lets through about one bad token in 16
million. `script.deepest` describes the longest token, and `script.inspect(token)` describes any
one.

A screen limit is part of the script, so changing it makes old tokens bad. With a screen limit, so
does changing the More label or the retry line. Changing any other option or the token limit leaves
tokens good, if they fit the new limit.

Breaks and pages live in the token, so a screen limit can make tokens longer. A break holds the
variables that lines not yet shown can read. `build` takes it that a screen can break before any
line or prompt, so `script.deepest` may be a break that never happens.

## Speed
A reply takes microseconds, and a script of ordinary size builds in under a millisecond. These times
are from bench/, on one core, and another run took up to twice as long.

| Script | Longest token | To build | For each reply |
|-|-:|-:|-:|
| The demo | 11 | 0.2 ms | 0.3 µs |
| 14 calls deep, with 28 variables held | 46 | 0.1 ms | 1.4 µs |
| 100,000 prompts in 5,000 subroutines | 22 | 0.35 s | 3.5 µs |

Some scripts are too hard to measure exactly, so `build` gives up after `Options.max_build_work`,
which is 80 million by default. The work is counted and not timed, so a script gets the same answer
on every machine. At the default, giving up takes a few seconds at most, and less than 1 GB. If it
happens to your script, raise the option, or look for one of these causes:

- **Callers that need different globals.** The work doubles with each question of a form in which
  each question calls the next, and only one of its answers reads its global after that call. The
  default is enough for 16 such questions, or 15 with a screen limit.
- **Deeply nested loops.** If each question is a loop around the later ones, so that "Back" can
  leave it, the default is enough to measure 600 questions, but not 700.
- **Sheer size.** The default is enough for the table's largest script, but not for one half as
  large again.

Holding and compiling the steps isn't counted, and nor, outside a subroutine with nested loops, is a
choice that has no steps. machine/budget.stet lists what is.

## What's proved
Stet's prover has checked that these hold for every script that `build` returns, and every reply.
They're about the instructions that `build` compiles your steps into, and it's only tested that
those match the steps. Here a break or a page is a prompt like any other.

Two of them go by the script's *paths*. A path takes it that each comparison can go either way, and
that a screen can break before any line or prompt, so it may be one that no conversation takes.

- **Resuming is like never having paused.** For any replies, `start` and `resume` give the same
  text, ending and faults as a plain machine that keeps everything in memory (machine/meaning.stet).
  A script never refuses a token that it handed out.
- **No screen is longer than the screen limit,** counted as above, whatever the reply or the token,
  even a forged one. That includes retries.
- **A variable that can't be read again takes no room.** A token holds a variable just when some
  path from there reads it before writing it. Apart from its four check characters, a new token has
  the fewest that can hold those variables' ranges, and each place where main and the subroutines
  that are running could be waiting.
- **No token is over the limit.** `script.deepest` has exactly the size of the longest token on any
  path. `build` never returns a script in which that's too long, or that it gave up on measuring.
- **No variable leaves its range,** whatever the reply or the token, even a forged one.
- **No token or reply makes `start`, `resume` or `inspect` panic or run for ever.** Not counting its
  last instruction, or the breaks that it passes over, a call runs at most `max_work` instructions,
  which make at most that many bytes of text. Nothing else is proved about time or memory.
- **Replies are read by the rules above,** for numbers, labels, pages and closing marks. A reply
  that isn't an answer gets the question again, with the same token. Which characters are digits,
  and how case is ignored, is taken from Stet's `unicode` package.
- **Adding closing marks or spaces to the end of an answer never turns it into a retry,** unless the
  answer was only marks and whitespace. A number that's asked for keeps its value. At a menu, which
  label wins can change if one shows a variable.
- **In a menu whose labels show no variable, sending a label picks its own choice,** on any page and
  at any screen limit. Unless it's blank or only marks, so does sending it with other closing marks,
  or none. In any other menu, a label that shows no variable can lose only to one that shows a
  variable and reads the same. If it's sent just as it's shown, that one has to be earlier, and have
  the same marks.
- **Each arithmetic operation gives the exact answer,** and fails just when there's none that fits.

It isn't proved that `build` itself ends without a panic. It checks, each time, that no partial
result of a calculation would have to go in a token, and would panic if one did. It can also run out
of stack on steps that are nested tens of thousands deep.

## What's only tested
- The compiler's instructions do what the steps say, and its mistakes are the right ones. Only that
  they're well formed is proved. Random scripts are compared with an interpreter of the steps.
- Screens break, text is cut and menus are split at the right places, and breaking loses nothing.
  Random scripts are compared with that interpreter, and with themselves at no screen limit.
- A menu is refused for its labels only if one could be misread, and the mistake names the first.
  Random menus are compared with a plain search.
- The paths through the instructions are those through the steps, and no local is held by two
  frames. A plain search of every path through the steps finds the same variables and stack.
- `TokenTooLong` is only for a prompt or line that some path really gets to, and it and `inspect`
  name the right one, with its calls and variables.
- `build` gives up within 10 s and 1 GB at the default, on forms of many shapes and up to 100,000
  questions, and on up to 20,000 nested loops. It names the subroutine that took the work.
- A damaged token, or one from another script, is refused. That rests on 24 bits of XXH64.
- A token stays good from one build or version of this package to the next, and when the token limit
  changes, or an option that isn't part of the script.

To check all of this, run `stet prove --thorough` and `stet test --thorough --scripts`.
