// Where the log's last real run left the valves. The log is read a line at a time, since years of
// a city's pressures needn't fit in memory.

import ./log_line { Line, logged_name }
import ./network { Opening, Valve, within_limits }

pub type CannotResume { pub readonly reason: Text }

fn cannot(reason: Str) -> CannotResume { CannotResume { reason } }

// The real run that a line after these would stand under.
spec fn writer(lines: [Line]) -> Text? {
  last = lines.last() else return none
  match last {
    :balancing(name, _) | :still_balancing(name, _) => name
    :rehearsing(_) | :still_rehearsing => none
    else => writer(lines[..lines.size - 1])
  }
}

// A run's record begins at its heading, and again wherever it restates its openings.
spec fn last_real_run(lines: [Line]) -> Text? {
  last = lines.last() else return none
  before = lines[..lines.size - 1]
  match last {
    :balancing(name, _) => name
    :restated(_) if writer(before) is not none => writer(before)
    else => last_real_run(before)
  }
}

// Whether a line that follows these is the last real run's.
spec fn ends_in_real_run(lines: [Line]) -> Bool {
  writer(lines) is not none and writer(lines) == last_real_run(lines)
}

// The valve's last move in the last real run's record, or else the opening that this begins with.
pub spec fn left_at(lines: [Line], valve: Str) -> Opening? {
  last = lines.last() else return none
  before = lines[..lines.size - 1]
  match last {
    :balancing(_, _) => none
    :restated(openings) if writer(before) is not none => openings.get(valve)
    :move(moved, _, to) if ends_in_real_run(before) and moved == valve => to
    :resumed(openings) if ends_in_real_run(before) =>
      left_at(before, valve) else openings.get(valve)
    else => left_at(before, valve)
  }
}

// Whatever a rehearsal writes, it doesn't change where a valve was left.
pub proof fn rehearsal_changes_nothing(log: [Line], rehearsal: [Line], valve: Str) {
  require rehearsal.first() is some(:rehearsing(_) | :still_rehearsing)
  require every line in rehearsal { line is not :balancing(_, _) | :still_balancing(_, _) }
  claim left_at(log + rehearsal, valve) == left_at(log, valve)
  claim last_real_run(log + rehearsal) == last_real_run(log)
  claim writer(log + rehearsal) is none

  if rehearsal.size > 1 {
    rehearsal_changes_nothing(log, rehearsal[..rehearsal.size - 1], valve)
  }
}

// How far a run's record goes.
type Stage = heading | resumed_line | entries

// What the log has said so far about one real run.
type Run {
  name: Text,
  stage: Stage = :heading,
  next_hour: Moment?,  // Any may follow restated openings.
  moves_due: Int = 0,  // The latest headline's moves that have yet to be read.
  openings: Map<Text, Opening> = Map(),
}
  claim if @stage is :heading { @openings.is_empty() and @moves_due == 0 }

// Returns false if the line can't be the run's next, so that part of its record is lost or wrong.
fn Run.add(edit self, line: Line) -> Bool {
  match line {
    :resumed(openings) => {
      if @stage is not :heading { return false }
      (@stage, @openings) = (:resumed_line, openings)
    }
    :headline(hour, move_count) => {
      if (@next_hour else hour) != hour or @moves_due != 0 { return false }
      (@stage, @next_hour, @moves_due) = (:entries, hour + 1h, move_count)
    }

    // A first move isn't compared with the network file, which may have been edited since.
    :move(valve, from, to) => {
      if @moves_due == 0 or (@openings.get(valve) else from) != from { return false }
      @moves_due -= 1
      @openings[valve] = to
    }
    :other => return @stage is not :heading  // It may be what's left of the Resumed line.
    :garbled => return false
    :balancing(_, _) | :still_balancing(_, _) | :rehearsing(_) | :still_rehearsing => {}
    :restated(_) | :blank => {}
  }

  true
}

// Why an entry can't be taken for the last real run's or for a rehearsal's.
type Doubt = no_heading

data Stray { line: Int, doubt: Doubt }

fn Stray.reason(self) -> Text {
  match @doubt {
    :no_heading => "a run's heading and openings are lost, at line {@line}"
  }
}

pub type History {
  ends_in_line_break: Bool,
  line_count: Int = 0,
  run: Run? = none,
  damaged_line: Int? = none,       // The first one in that run's record.
  stray: Stray? = none,            // The first since that run began.
  writer: Text? = none,            // The real run that the latest line stands under.
  rehearsal_hour: Moment? = none,  // The next hour of the rehearsal that it stands under instead.
  doubt: Doubt? = :no_heading,     // About an entry that came next.
  was_resumed: Bool = false,       // Whether a rehearsal has resumed from the last real run.

  // The start of the latest hour in which any real run moved a valve.
  pub readonly last_move_hour: Moment? = none,
  pub readonly lines: ProofOnly<List<Line>> = proof_only([]),
}
  claim @run?.name == last_real_run(@lines) and @writer == writer(@lines)
  claim if @run is some(run) and @damaged_line is none {
    every valve: Text { run.openings.get(valve) == left_at(@lines, valve) }
  }

pub fn History.new(ends_in_line_break: Bool) -> History { History { ends_in_line_break } }

fn History.is_in_run(self) -> Bool { @writer is not none and @writer == @run?.name }

pub fn History.add(edit self, line: Line) {
  claim identical(@lines, old @lines + [line])

  @line_count += 1
  if @is_in_run() and line is :headline(hour, move_count) and move_count > 0 {
    @last_move_hour = hour
  }

  if line is :headline(_, _) | :move(_, _, _) { @note_stray() }

  var fits = true
  match line {
    :balancing(name, first_hour) => {
      (@run, @writer) = (Run { name, next_hour: first_hour }, name)
      (@damaged_line, @stray, @doubt, @was_resumed) = (none, none, none, false)
      fits = first_hour is not none
    }
    :still_balancing(name, first_hour) => {
      (@writer, @rehearsal_hour) = (name, none)
      @doubt = if @run is none { :no_heading } else { none }

      // There has been a real run, even if its entry was lost too.
      if @run is none { @note_stray() }
      fits = first_hour is not none
    }
    :restated(openings) => if @writer is some(name) {
      if not @is_in_run() { @stray = none }
      @run = Run { name, stage: :entries, next_hour: none, openings }
      (@damaged_line, @doubt) = (none, none)
    }
    :rehearsing(first_hour) => (@writer, @rehearsal_hour, @doubt) = (none, first_hour, none)
    :still_rehearsing => (@writer, @rehearsal_hour, @doubt) = (none, none, none)
    else => fits = if @is_in_run() and edit @run is some(run) {
      run.add(line)
    } else {
      @pass_over(line)
    }
  }

  if not fits { @damaged_line = @damaged_line else @line_count }
  @lines = proof_only(@lines + [line])
}

fn History.note_stray(edit self) {
  if @stray is none and @doubt is some(doubt) { @stray = Stray { line: @line_count, doubt } }
}

// Takes another run's line. Returns false if it's really the last real run's, as it can be in a
// log from before runs said whose entries they were adding.
fn History.pass_over(edit self, line: Line) -> Bool {
  if line is :resumed(_) { @was_resumed = true }
  if line is :garbled { @rehearsal_hour = none }
  if line is :headline(hour, _) and @rehearsal_hour is some(expected) {
    @rehearsal_hour = hour + 1h
    return hour == expected or @run?.next_hour != hour
  }

  true
}

// A Resumed line that's cut off just after an opening looks whole. So does the log, once a
// rehearsal has added the line break, but one with --resume would have refused to.
fn History.may_lack_openings(self, stage: Stage) -> Bool {
  match stage {
    :heading => @is_in_run() and not @ends_in_line_break
    :resumed_line => if @is_in_run() { not @ends_in_line_break } else { not @was_resumed }
    :entries => false
  }
}

// Returns where each valve starts, or none if there's no real run. `loaded` has the network file's
// openings.
pub fn History.openings(self, valves: [Valve], loaded: [Opening]) -> List<Opening>? {
  require loaded.size == valves.size
  claim if succeeds { (result is none) == (last_real_run(@lines) is none) }
  claim if fails { last_real_run(@lines) is not none or @stray is not none }
  claim if succeeds and result is some(openings) {
    within_limits(valves, openings) and every at, valve in valves {
      openings[at] == (left_at(@lines, logged_name(valve)) else loaded[at])
    }
  }

  // No opening in that run is dropped for want of a valve.
  claim if succeeds and result is not none {
    every name: Text {
      if left_at(@lines, name) is not none { valves.any(valve => logged_name(valve) == name) }
    }
  }

  if @stray is some(stray) { fail cannot(stray.reason()) }
  run = @run else return none
  if @damaged_line is some(number) {
    fail cannot("its last real run is garbled or cut short, at line {number}")
  }

  if run.moves_due != 0 {
    fail cannot("its last real run is cut short, and lacks a move")
  }

  names = valves.map(valve => logged_name(valve))
  for name, _ in run.openings {
    count = names.count(known => known == name)
    if count == 0 { fail cannot("the network has no valve named {name}") }
    if count > 1 { fail cannot("more than one valve is logged as {name}") }
  }

  var openings = List<Opening>()
  for at, valve in valves {
    if not run.openings.has(names[at]) and @may_lack_openings(run.stage) {
      fail cannot("its last real run may be cut short, and has no opening for {valve.name}")
    }

    opening = run.openings.get(names[at]) else loaded[at]
    if not (valve.min_opening <= opening <= valve.max_opening) {
      fail cannot("{valve.name} was left at {opening}%, which is outside its limits")
    }

    openings.push(opening)
  }

  openings
}
