// The log file. Trouble with it mustn't stop the balancing, so what can't be written is printed,
// and kept to go out with the next entry.

import io

// Another program's lock on the log mustn't hold up the night.
const lock_wait = 5s

pub type Logbook { path: Path, unwritten: Text = "" }

// Fails if the first line can't be written, while the operator is still there to see it.
pub fn Logbook.open(path: Path, first_line: Str) -> Logbook {
  io.append_lines(path, "{first_line}\n", wait: lock_wait)
  Logbook { path }
}

pub fn Logbook.add(edit self, lines: Str) {
  // The command may be stopped at any time, so the lines are never left only in memory.
  claim (any io.append_lines(_, written) returned _ { written.ends_with(lines) })
    or (any io.print_error(printed) returned _ { printed.ends_with(lines) })

  @unwritten.add(lines)
  io.append_lines(@path, @unwritten, wait: lock_wait) catch e {
    io.print_error("rebalancer: the log is behind: {e}\n{lines}")
    return
  }

  @unwritten.clear()
}

pub fn Logbook.unwritten_text(self) -> Str { @unwritten }
