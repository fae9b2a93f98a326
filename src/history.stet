// Where the log's last real run left the valves. The log is read a line at a time, since years of
// a city's pressures needn't fit in memory.

import ./log_line { Line, logged_name }
import ./network { Opening, Valve, within_limits }

pub type CannotResume { pub readonly reason: Text }

fn cannot(reason: Str) -> CannotResume { CannotResume { reason } }

spec fn last_real_run(lines: [Line]) -> Text? {
  last = lines.last() else return none
  if last is :balancing(name, _) { name } else { last_real_run(lines[..lines.size - 1]) }
}

// Whether a line that follows these is the last real run's.
spec fn ends_in_real_run(lines: [Line]) -> Bool {
  last = lines.last() else return false
  match last {
    :balancing(_, _) => true
    :still_balancing(name, _) => last_real_run(lines) == name
    :rehearsing(_) | :still_rehearsing => false
    else => ends_in_real_run(lines[..lines.size - 1])
  }
}

// The valve's last move in the last real run, or else its opening on that run's Resumed line.
pub spec fn left_at(lines: [Line], valve: Str) -> Opening? {
  last = lines.last() else return none
  before = lines[..lines.size - 1]
  match last {
    :balancing(_, _) => none
    :move(moved, _, to) if ends_in_real_run(before) and moved == valve => to
    :resumed(openings) if ends_in_real_run(before) =>
      left_at(before, valve) else openings.get(valve)
    else => left_at(before, valve)
  }
}

// Whatever a rehearsal writes, it doesn't change where a valve was left.
pub proof fn rehearsal_changes_nothing(log: [Line], rehearsal: [Line], valve: Str) {
  require rehearsal.first() is some(:rehearsing(_) | :still_rehearsing)
  require every line in rehearsal { line is not :balancing(_, _) | :still_balancing(_, _) }
  claim left_at(log + rehearsal, valve) == left_at(log, valve)
  claim last_real_run(log + rehearsal) == last_real_run(log)
  claim not ends_in_real_run(log + rehearsal)

  if rehearsal.size > 1 {
    rehearsal_changes_nothing(log, rehearsal[..rehearsal.size - 1], valve)
  }
}

// How far a run's record goes.
type Stage = heading | resumed_line | entries

// What the log has said so far about one real run.
type Run {
  name: Text,
  stage: Stage = :heading,
  next_hour: Moment?,
  moves_due: Int = 0,  // The latest headline's moves that have yet to be read.
  openings: Map<Text, Opening> = Map(),
}
  claim if @stage is :heading { @openings.is_empty() and @moves_due == 0 }

// Returns false if the line can't be the run's next, so that part of its record is lost or wrong.
fn Run.add(edit self, line: Line) -> Bool {
  match line {
    :resumed(openings) => {
      if @stage is not :heading { return false }
      (@stage, @openings) = (:resumed_line, openings)
    }
    :headline(hour, move_count) => {
      if @next_hour != hour or @moves_due != 0 { return false }
      (@stage, @next_hour, @moves_due) = (:entries, hour + 1h, move_count)
    }

    // A first move isn't compared with the network file, which may have been edited since.
    :move(valve, from, to) => {
      if @moves_due == 0 or (@openings.get(valve) else from) != from { return false }
      @moves_due -= 1
      @openings[valve] = to
    }
    :other => return @stage is not :heading  // It may be what's left of the Resumed line.
    :garbled => return false
    :blank | :balancing(_, _) | :still_balancing(_, _) | :rehearsing(_) | :still_rehearsing => {}
  }

  true
}

pub type History {
  ends_in_line_break: Bool,
  line_count: Int = 0,
  run: Run? = none,
  damaged_line: Int? = none,       // The first one in that run.
  is_in_run: Bool = false,         // Whether the latest line is that run's.
  rehearsal_hour: Moment? = none,  // The next hour of the rehearsal that it belongs to instead.
  was_resumed: Bool = false,       // Whether a rehearsal has since resumed from it.

  // The start of the latest hour in which any real run moved a valve.
  pub readonly last_move_hour: Moment? = none,
  pub readonly lines: ProofOnly<List<Line>> = proof_only([]),
}
  claim @run?.name == last_real_run(@lines) and @is_in_run == ends_in_real_run(@lines)
  claim if @is_in_run { @run is not none }
  claim if @run is some(run) and @damaged_line is none {
    every valve: Text { run.openings.get(valve) == left_at(@lines, valve) }
  }

pub fn History.new(ends_in_line_break: Bool) -> History { History { ends_in_line_break } }

pub fn History.add(edit self, line: Line) {
  claim identical(@lines, old @lines + [line])

  @line_count += 1
  if @is_in_run and line is :headline(hour, move_count) and move_count > 0 {
    @last_move_hour = hour
  }

  var fits = true
  match line {
    :balancing(name, first_hour) => {
      @run = Run { name, next_hour: first_hour }
      (@damaged_line, @is_in_run, @was_resumed) = (none, true, false)
      fits = first_hour is not none
    }
    :still_balancing(name, first_hour) => {
      (@is_in_run, @rehearsal_hour) = (@run?.name == name, none)
      fits = first_hour is not none
    }
    :rehearsing(first_hour) => (@is_in_run, @rehearsal_hour) = (false, first_hour)
    :still_rehearsing => (@is_in_run, @rehearsal_hour) = (false, none)
    else => fits = if @is_in_run and edit @run is some(run) {
      run.add(line)
    } else {
      @pass_over(line)
    }
  }

  if not fits { @damaged_line = @damaged_line else @line_count }
  @lines = proof_only(@lines + [line])
}

// Takes another run's line. Returns false if it's really the last real run's, as it can be in a
// log from before runs said whose entries they were adding.
fn History.pass_over(edit self, line: Line) -> Bool {
  if line is :resumed(_) { @was_resumed = true }
  if line is :garbled { @rehearsal_hour = none }
  if line is :headline(hour, _) and @rehearsal_hour is some(expected) {
    @rehearsal_hour = hour + 1h
    return hour == expected or @run?.next_hour != hour
  }

  true
}

// A Resumed line that's cut off just after an opening looks whole. So does the log, once a
// rehearsal has added the line break, but one with --resume would have refused to.
fn History.may_lack_openings(self, stage: Stage) -> Bool {
  match stage {
    :heading => @is_in_run and not @ends_in_line_break
    :resumed_line => if @is_in_run { not @ends_in_line_break } else { not @was_resumed }
    :entries => false
  }
}

// Returns where each valve starts, or none if there's no real run. `loaded` has the network file's
// openings.
pub fn History.openings(self, valves: [Valve], loaded: [Opening]) -> List<Opening>? {
  require loaded.size == valves.size
  claim if succeeds { (result is none) == (last_real_run(@lines) is none) }
  claim if fails { last_real_run(@lines) is not none }
  claim if succeeds and result is some(openings) {
    within_limits(valves, openings) and every at, valve in valves {
      openings[at] == (left_at(@lines, logged_name(valve)) else loaded[at])
    }
  }

  // No opening in that run is dropped for want of a valve.
  claim if succeeds and result is not none {
    every name: Text {
      if left_at(@lines, name) is not none { valves.any(valve => logged_name(valve) == name) }
    }
  }

  run = @run else return none
  if @damaged_line is some(number) {
    fail cannot("its last real run is garbled or cut short, at line {number}")
  }

  if run.moves_due != 0 {
    fail cannot("its last real run is cut short, and lacks a move")
  }

  names = valves.map(valve => logged_name(valve))
  for name, _ in run.openings {
    count = names.count(known => known == name)
    if count == 0 { fail cannot("the network has no valve named {name}") }
    if count > 1 { fail cannot("more than one valve is logged as {name}") }
  }

  var openings = List<Opening>()
  for at, valve in valves {
    if not run.openings.has(names[at]) and @may_lack_openings(run.stage) {
      fail cannot("its last real run may be cut short, and has no opening for {valve.name}")
    }

    opening = run.openings.get(names[at]) else loaded[at]
    if not (valve.min_opening <= opening <= valve.max_opening) {
      fail cannot("{valve.name} was left at {opening}%, which is outside its limits")
    }

    openings.push(opening)
  }

  openings
}
