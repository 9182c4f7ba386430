// Plays the gateway's part for one message, and then exits, so only the token is carried over.
//
//   demo               shows the first screen
//   demo TOKEN REPLY   shows the next one

import ./voter_line

const token_limit = 24

fn main() -> u8 {
  script = voter_line.build(token_limit)
  screen = match Env.args() {
    [] => script.start()
    [token, reply] => script.resume(token.utf8_lossy(), reply.utf8_lossy())
    else => {
      Log.line("usage: demo [TOKEN REPLY]")
      return 2
    }
  }

  Console.print(screen.text)
  if screen.token is some(token) {
    Console.print("\ntoken: {token}")
    Console.print("That's {script.inspect(token)}.")
  }

  0
}
