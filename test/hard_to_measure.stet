// Builds scripts whose longest token is very hard to find. At the default options, `build` has to
// end within 10 seconds and 1 GB.

import tasks
import tinytalk
import ../bench/large_scripts { form }

const limits = tasks.Limits { cpu: :total(10s), memory: 1_000_000_000 }

fn main() {
  for questions in [24, 40] {
    tasks.isolated(limits: limits, () => {
      _ = form(questions) catch _ { return }
    })
  }
}
