// Converts the text on standard input, and lists the measurements that need a person's judgment.

import io
import remeasure { Placement, System }

fn main() -> u8 {
  (system, placement) = match Env.args() {
    ["metric"] => (System.metric, Placement.parentheses)
    ["metric", "--replace"] => (System.metric, Placement.replace)
    ["customary"] => (System.customary, Placement.parentheses)
    ["customary", "--replace"] => (System.customary, Placement.replace)
    else => {
      io.print_error("usage: demo metric|customary [--replace] < TEXT")
      return 2
    }
  }

  text = io.read_stdin().into_text() else {
    io.print_error("the input isn't UTF-8")
    return 1
  }

  units = remeasure.standard_table()
  io.write_stdout(remeasure.convert(text, units, system, placement))
  for found in remeasure.find(text, units, system) {
    if found.outcome == :unclear { io.print_error("unclear: {text[found.start..found.end]}") }
  }

  0
}
