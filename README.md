# tinytalk
Runs quizzes and menus over text messages, with no stored sessions. At each prompt it packs the
conversation's return points, and the variables that can still be read, into one mixed-radix number.
The gateway holds that as a short token. The token and the next reply give the next screen.

Add it with `stet add PATH/TO/THIS/FOLDER civic/tinytalk`, and then:

```stet
import civic/tinytalk { Builder }
import civic/tinytalk/steps { Numeric, ask, call, choice, local, menu, say, set, when }

fn main() {
  var builder = Builder.new()
  score = builder.global("score", 0, 2)
  age = local("age", 1, 120)
  quiz = builder.subroutine("quiz", locals: [age], body: [
    ask(age, "From what age can you vote?"),
    when(age.equals(18), [set(score, score.plus(1))], otherwise: [say("It's 18, not <age>.")]),
    menu("Is your ballot secret?", [choice("Yes", [set(score, score.plus(1))]), choice("No")]),
  ])

  script = builder.build(token_limit: 24, main: [call(quiz), say("You scored <score> of 2.")])

  // A service builds its script once, and then makes one of these calls for each message.
  var screen = script.start()
  for reply in ["21", "yes"] {
    token = screen.token else break
    Console.print("{screen.text}\n[{token}] > {reply}")
    screen = script.resume(token, reply) catch tinytalk.BadToken(_) { script.start() }
  }

  Console.print(screen.text)
}
```

demo/ is a larger script, in a program that exits after each message. Build it with
`stet build demo/main.stet -o tmp/demo`. Then `tmp/demo` prints the first screen and its token, and
`tmp/demo DAXhK quiz` goes on from there.

## Writing a script
| Step | What it does |
|-|-|
| `say(text)` | Adds a line to the screen. In any text, `<name>` is a variable's value and `<<` is a `<`. |
| `ask(variable, question)` | Waits for a number in the variable's range. |
| `menu(question, [choice(label, steps), …])` | Waits for a choice's number or label, and runs its steps. |
| `pause(text)` | Waits for any reply. |
| `set(variable, value)` | Values have `plus`, `minus`, `times`, `divided_by` and `remainder`. |
| `when(condition, steps, otherwise: steps)` | Conditions come from `equals`, `differs_from`, `is_below`, `is_at_most`, `is_above` and `is_at_least`, and combine with `all_of`, `any_of` and `none_of`. |
| `repeat(steps)`, `repeat_while(condition, steps)`, `exit_loop()` | Loops. |
| `call(subroutine, [3.value(), age.plus(1)])`, `leave()` | Calls an earlier subroutine, or returns early. To hand an answer back, set a global. |
| `finish()` | Ends the conversation, so the screen has no token. |

A variable starts at the low end of its range. If a reply isn't an answer, `Options.retry_text` and
the question are shown, with the same token.

| Failure | When |
|-|-|
| `Mistake` | `build` found something with no meaning, such as an unknown variable. |
| `TokenTooLong` | `build` found a prompt over the limit. It names the prompt, its calls and its variables, widest first. |
| `BadToken` | `resume` got a token that's damaged, or from another script. Start again. |
| `Fault` | The script left a variable's range, overflowed, divided by zero, or went past `Options.max_work` (a million calls and repeats) without a prompt. |

## Tokens
A token has the characters `A-Z a-z 0-9 - _`. Each holds six bits, apart from the last four, which
are a check that lets through about one bad token in 16 million. `script.deepest` describes the
longest token, and `script.inspect(token)` any one.

- Any change to a script, even to its wording, makes its old tokens bad.
- A token is neither secret nor signed. Whoever holds one can read it, replay it or forge another,
  so let only a gateway that you trust hold them.

## Speed
From bench/, on one core. Another run on the same machine took up to twice as long.

| Script | Longest token | To build | For each reply |
|-|-:|-:|-:|
| The demo | 11 | 0.2 ms | 0.3 µs |
| 14 calls deep, with 28 variables held | 46 | 0.1 ms | 1.4 µs |
| 100,000 prompts in 5,000 subroutines | 22 | 0.35 s | 3.5 µs |

Finding the longest token exactly takes time for each different set of globals that a subroutine's
callers need. A contrived script can double that at each level of calls: 18 such levels took 0.6 s.

## What's proved
- Any digits that are packed into a mixed-radix number come back unchanged, however many there are.
- A value in its range becomes its distance from the low end, and that becomes the value again.
- No reply, step or token puts a variable outside its range, given a well-formed compiled script.
  That the compiler makes one is only tested.
- A reply that isn't accepted changes nothing in the conversation.
- Each arithmetic operation gives the exact answer, and fails just when there's none that fits.
- Writing a number as a token's text, and reading any text as a number, can't index out of range.

That no screen's token is over the limit is checked on every call.

## What's only tested
- Resuming is like never having paused. Random scripts are compared with a plain interpreter that
  keeps everything in memory.
- A token holds exactly the variables that can be read again, as a plain search of every path finds.
- `build` finds the longest token, as listing every stack does, and names its variables.
- A token's text reads back as its number, and damaged tokens are refused.
- Made-up tokens, forged numbers and odd replies cause no panic, and endless loops are stopped.
