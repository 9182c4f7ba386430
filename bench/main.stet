// Times replies and builds, for the demo's script and for some that are far larger.

import tinytalk { Script }
import extra/timing
import ../demo/voter_line
import ./large_scripts { deep, wide }

// The tokens and replies of one conversation, which ends when the replies run out.
fn turns(script: Script, replies: [Str]) -> timing.Inputs<(Text, Text)> {
  var found = List<(Text, Text)>(), screen = script.start()
  for reply in replies {
    token = screen.token else panic("the conversation ended early")
    found.push((token, reply))
    screen = script.resume(token, reply)
  }

  timing.inputs(found)
}

fn built(
  name: Str,
  build: fn() -> Script fails tinytalk.Mistake | tinytalk.TokenTooLong | tinytalk.TooHardToMeasure,
) -> Script {
  start = Clock.monotonic()
  script = build()
  took = Clock.monotonic() - start
  Console.print("{name}: built in {took}, with tokens of up to {script.deepest?.token_size else 0}")
  script
}

fn main() {
  demo = built("demo", () => voter_line.build(24))
  nested = built("14 calls deep", () => deep(14))
  large = built("100,000 prompts", () => wide(5000))
  _ = built("1,000 calls deep", () => deep(1000))

  demo_turns =
    turns(demo, ["1", "4", "1", "2", "1", "ok", "2", "45678901", "1", "ok", "3", "30", "1"])
  nested_turns = turns(nested, List.filled(64, "ok"))
  large_turns = turns(large, List.filled(20, "1"))
  report = timing.run((edit bench) => {
    bench.time("demo", demo_turns, ((token, reply)) => demo.resume(token, reply))
    bench.time("14 calls deep", nested_turns, ((token, reply)) => nested.resume(token, reply))
    bench.time("100,000 prompts", large_turns, ((token, reply)) => large.resume(token, reply))
  })

  Console.print(report.text())
}
