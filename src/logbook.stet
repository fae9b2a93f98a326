// The log file. Trouble with it mustn't stop the balancing, so what can't be written is printed,
// and kept to go out with the next entry.

import io
import ./history { History }
import ./identity { Identity, Standing }
import ./log_line

// Another program's lock on the log mustn't hold up the night.
const lock_wait = 5s

pub type Logbook {
  path: Path,
  is_stream: Bool,
  identity: Identity,
  standing: Standing,             // As it was before the unwritten entries.
  bookmark: io.Bookmark? = none,  // The log as this run last left it.
  has_begun: Bool = false,
  unwritten: Text = "",
}

// Standard output is a stream even if it's been sent to a file.
fn is_stream(path: Path) -> Bool {
  io.stat(path)?.kind != :file
    or ["/dev/std", "/dev/fd/", "/proc/"].any(start => path.display().starts_with(start))
}

fn ends_in_line_break(file: io.File, size: Size) -> Bool {
  size == 0 or file.read_exact(size - 1, 1) is some(['\n'])
}

// Reads what earlier runs have written. A power cut may have left bytes that aren't text.
pub fn read_history(path: Path) -> History {
  if is_stream(path) { fail io.error(path, :not_file) }
  file = io.open(path)

  // It stops where the log ended between two writes, and holds up no run while it reads.
  file.lock(wait: lock_wait, shared: true)
  size = file.size()
  file.unlock()

  var history = History.new(ends_in_line_break(file, size))
  file.reader(max_bytes: size).each_line(line => history.add(log_line.parse(line.utf8_lossy())))
  history
}

// Fails if the first lines can't be written, while the operator is still there to see it.
pub fn Logbook.open(
  path: Path,
  identity: Identity,
  standing: Standing,
  first_lines: Str,
) -> Logbook {
  var logbook = Logbook { path, is_stream: is_stream(path), identity, standing }
  logbook.append("{first_lines}\n")
  logbook.has_begun = true
  logbook
}

// What has to come before this run's next entry, for a reader to tell whose it is. After a write
// that failed there's no bookmark, so the log is taken to have been replaced.
fn Logbook.introduction(self, log: io.Appender) -> Text? {
  match log.change {
    :grown(from) if @has_twin_after(log.file, from) => @identity.overlap_notice()
    :grown(from) if from < log.size => @identity.continuation()
    :same | :grown(_) => none
    :other => @identity.restatement(@standing)
  }
}

// Whether another real run has begun under this one's heading.
fn Logbook.has_twin_after(self, file: io.File, from: Size) -> Bool {
  if not @identity.is_real { return false }
  heading = @identity.heading()
  var is_found = false
  file.reader(at: from).each_line(line => { is_found = is_found or line == heading.bytes })
  is_found
}

// It looks at the log and adds to it in one turn, so that no other run comes between.
fn Logbook.append(edit self, lines: Str) {
  if @is_stream { return io.append_lines(@path, lines, wait: lock_wait) }
  var log = io.open_appender(@path, @bookmark.take(), wait: lock_wait)
  var text = if ends_in_line_break(log.file, log.size) { "" } else { "\n" }
  if @has_begun and @introduction(log) is some(introduction) { text.add("{introduction}\n") }
  log.add(text + lines)
  log.sync()
  @bookmark = log.into_bookmark()
}

// `standing` is where these lines leave the run.
pub fn Logbook.add(edit self, lines: Str, take standing: Standing) {
  // The command may be stopped at any time, so the lines are never left only in memory.
  claim (any io.append_lines(_, written) returned _ { written.ends_with(lines) })
    or ((any io.Appender.add(_, written) returned _ { written.ends_with(lines) })
      and io.Appender.sync returned _)
    or (any io.print_error(printed) returned _ { printed.ends_with(lines) })

  @unwritten.add(lines)
  @append(@unwritten) catch e {
    io.print_error("rebalancer: the log is behind: {e}\n{lines}")
    return
  }

  @unwritten.clear()
  @standing = standing
}

pub fn Logbook.unwritten_text(self) -> Str { @unwritten }
