// The log file. Trouble with it mustn't stop the balancing, so what can't be written is printed,
// and kept to go out with the next entry.

import io
import ./history { History }
import ./log_line

// Another program's lock on the log mustn't hold up the night.
const lock_wait = 5s

pub type Logbook { path: Path, unwritten: Text = "" }

// Reads what earlier runs have written. A power cut may have left bytes that aren't text.
pub fn read_history(path: Path) -> History {
  if io.stat(path)?.kind != :file { fail io.error(path, :not_file) }
  file = io.open(path)

  // It stops where the log ended between two writes, and holds up no run while it reads.
  file.lock(wait: lock_wait, shared: true)
  size = file.size()
  file.unlock()

  ends_in_line_break = file.read_exact(max(size - 1, 0), 1) is some(['\n'])
  var history = History.new(ends_in_line_break)
  file.reader(max_bytes: size).each_line(line => history.add(log_line.parse(line.utf8_lossy())))
  history
}

// Fails if the first lines can't be written, while the operator is still there to see it.
pub fn Logbook.open(path: Path, first_lines: Str) -> Logbook {
  io.append_lines(path, "{first_lines}\n", wait: lock_wait)
  Logbook { path }
}

pub fn Logbook.add(edit self, lines: Str) {
  // The command may be stopped at any time, so the lines are never left only in memory.
  claim (any io.append_lines(_, written) returned _ { written.ends_with(lines) })
    or (any io.print_error(printed) returned _ { printed.ends_with(lines) })

  @unwritten.add(lines)
  io.append_lines(@path, @unwritten, wait: lock_wait) catch e {
    io.print_error("rebalancer: the log is behind: {e}\n{lines}")
    return
  }

  @unwritten.clear()
}

pub fn Logbook.unwritten_text(self) -> Str { @unwritten }
