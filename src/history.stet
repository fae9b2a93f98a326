// Where the log's last real run left the valves. The log is read a line at a time, since years of
// a city's pressures needn't fit in memory.

import ./log_line { Line, logged_name }
import ./network { Opening, Valve, within_limits }
import ./real_runs { RealRuns, Stage }
import ./section { Doubt, Section }

pub type CannotResume { pub readonly reason: Text }

fn cannot(reason: Str) -> CannotResume { CannotResume { reason } }

// The real run that a line after these would stand under.
spec fn writer(lines: [Line]) -> Text? {
  last = lines.last() else return none
  match last {
    :balancing(name, _) | :still_balancing(name, _) => name
    :rehearsing(_) | :still_rehearsing | :cut_heading | :garbled_heading => none
    else => writer(lines[..lines.size - 1])
  }
}

// A run's record begins at its heading, and again wherever it restates its openings.
spec fn last_real_run(lines: [Line]) -> Text? {
  last = lines.last() else return none
  before = lines[..lines.size - 1]
  match last {
    :balancing(name, _) => name
    :restated(_) if writer(before) is not none => writer(before)
    else => last_real_run(before)
  }
}

// Whether a line that follows these is the last real run's.
spec fn ends_in_real_run(lines: [Line]) -> Bool {
  writer(lines) is not none and writer(lines) == last_real_run(lines)
}

// The valve's last move in the last real run's record, or else the opening that this begins with.
pub spec fn left_at(lines: [Line], valve: Str) -> Opening? {
  last = lines.last() else return none
  before = lines[..lines.size - 1]
  match last {
    :balancing(_, _) => none
    :restated(openings) if writer(before) is not none => openings.get(valve)
    :move(moved, _, to) if ends_in_real_run(before) and moved == valve => to
    :resumed(openings) if ends_in_real_run(before) =>
      left_at(before, valve) else openings.get(valve)
    else => left_at(before, valve)
  }
}

// Whether a line that follows these stands under a rehearsal's whole heading.
spec fn ends_in_rehearsal(lines: [Line]) -> Bool {
  last = lines.last() else return false
  match last {
    :rehearsing(_) | :still_rehearsing => true
    :balancing(_, _) | :still_balancing(_, _) | :cut_heading | :garbled_heading => false
    else => ends_in_rehearsal(lines[..lines.size - 1])
  }
}

// Whether an entry since the last real run began stands under neither its heading nor a
// rehearsal's.
spec fn has_stray_entry(lines: [Line]) -> Bool {
  last = lines.last() else return false
  before = lines[..lines.size - 1]
  match last {
    :balancing(_, _) => false
    :restated(_) if writer(before) is not none and not ends_in_real_run(before) => false
    :headline(_, _) | :move(_, _, _) =>
      has_stray_entry(before) or not (ends_in_real_run(before) or ends_in_rehearsal(before))
    else => has_stray_entry(before)
  }
}

// Whether any line but a rehearsal's says that a valve moved in this hour.
pub spec fn was_moved_in(lines: [Line], hour: Moment) -> Bool {
  last = lines.last() else return false
  before = lines[..lines.size - 1]
  says_so = match last {
    :headline(start, move_count) => start == hour and move_count > 0
    :moved_in(hours) => hours.has(hour)
    else => false
  }

  was_moved_in(before, hour) or (says_so and not ends_in_rehearsal(before))
}

// Whatever a rehearsal writes, it doesn't change where a valve was left.
pub proof fn rehearsal_changes_nothing(log: [Line], rehearsal: [Line], valve: Str) {
  require rehearsal.first() is some(:rehearsing(_) | :still_rehearsing)
  require every line in rehearsal { line is not :balancing(_, _) | :still_balancing(_, _) }
  claim left_at(log + rehearsal, valve) == left_at(log, valve)
  claim last_real_run(log + rehearsal) == last_real_run(log)
  claim writer(log + rehearsal) is none

  if rehearsal.size > 1 {
    rehearsal_changes_nothing(log, rehearsal[..rehearsal.size - 1], valve)
  }
}

// An entry that there's a doubt about.
data Stray { line: Int, doubt: Doubt }

fn Stray.reason(self) -> Text {
  match @doubt {
    :no_heading => "a run's heading and openings are lost, at line {@line}"
    :damaged_heading(above) =>
      "the entry at line {@line} stands under line {above}, which may be a damaged heading"
    :earlier_run(above) =>
      "its real runs overlap: the entry at line {@line}, under line {above}, is an earlier run's"
  }
}

// What the end of the log shows of whether the last real run's Resumed line is whole. One that's
// cut off just after an opening looks whole itself.
type Ending {
  has_line_break: Bool,
  is_safe_note: Bool = false,  // A person may leave the line break out.
  was_resumed: Bool = false,   // Whether a rehearsal has resumed from that run.
}

fn Ending.add(edit self, line: Line, is_in_run: Bool) {
  @is_safe_note = line is :safe_note
  if line is :balancing(_, _) { @was_resumed = false }
  if line is :resumed(_) and not is_in_run { @was_resumed = true }
}

// A rehearsal hides a cut by adding the line break, but one with --resume would have refused to.
fn Ending.may_lack_openings(self, stage: Stage, is_in_run: Bool) -> Bool {
  if not is_in_run { return stage is :resumed_line and not @was_resumed }
  stage is not :entries and not @has_line_break and not @is_safe_note
}

pub type History {
  line_count: Int = 0,
  section: Section = Section.new(),
  runs: RealRuns = RealRuns.new(),
  stray: Stray? = none,  // The first since the last real run began.
  ending: Ending,

  // The start of each hour in which a real run moved a valve, or one that may have been real did.
  pub readonly move_hours: Set<Moment> = Set(),
  pub readonly lines: ProofOnly<List<Line>> = proof_only([]),
}
  claim @runs.last?.heading.name == last_real_run(@lines)
  claim if @section.author is :real_run(heading) {
    writer(@lines) == heading.name
  } else {
    writer(@lines) is none
  }
  claim @section.is_last_run == ends_in_real_run(@lines)
  claim (@section.author is :rehearsal(_)) == ends_in_rehearsal(@lines)
  claim if @runs.last is some(run) and run.damaged_line is none {
    every valve: Text { run.openings.get(valve) == left_at(@lines, valve) }
  }

  claim @section.doubt is not none or ends_in_real_run(@lines) or ends_in_rehearsal(@lines)
  claim if has_stray_entry(@lines) { @stray is not none }
  claim every hour: Moment {
    if was_moved_in(@lines, hour) { @move_hours.has(hour) }
  }

pub fn History.new(ends_in_line_break: Bool) -> History {
  History { ending: Ending { has_line_break: ends_in_line_break } }
}

pub fn History.add(edit self, line: Line) {
  claim identical(@lines, old @lines + [line])

  @line_count += 1
  was_in_run = @section.is_last_run

  // These two judge the line by the runs above it, so they come before it's added to those.
  @section.add(line, @line_count, @runs)
  note_stray(edit @stray, line, @line_count, @section, @runs)

  @runs.add(line, @line_count, @section.real_run(), was_in_run)
  if not @section.is_surely_rehearsal() { add_move_hours(edit @move_hours, line) }
  @ending.add(line, was_in_run)
  @lines = proof_only(@lines + [line])
}

// Keeps the first entry that there's a doubt about, until a later real run begins.
fn note_stray(edit stray: Stray?, line: Line, number: Int, section: Section, runs: RealRuns) {
  if line is :balancing(_, _) or (line is :restated(_) and section.follows_older_log(runs)) {
    stray = none
  } else if stray is none and section.doubt is some(doubt) and counts_as_entry(line, runs) {
    stray = Stray { line: number, doubt }
  }
}

fn counts_as_entry(line: Line, runs: RealRuns) -> Bool {
  match line {
    :headline(_, _) | :move(_, _, _) | :restated(_) | :garbled => true

    // A real run may be lacking it.
    :resumed(_) => runs.last?.stage is none | some(:heading)

    // There has been a real run, even if its entry was lost too.
    :still_balancing(_, _) => runs.last is none
    else => false
  }
}

fn add_move_hours(edit move_hours: Set<Moment>, line: Line) {
  if line is :headline(hour, move_count) and move_count > 0 { move_hours.add(hour) }
  if line is :moved_in(hours) { move_hours.extend(hours) }
}

// Returns where each valve starts, or none if there's no real run. `loaded` has the network file's
// openings.
pub fn History.openings(self, valves: [Valve], loaded: [Opening]) -> List<Opening>? {
  require loaded.size == valves.size
  claim if succeeds { (result is none) == (last_real_run(@lines) is none) }
  claim if fails { last_real_run(@lines) is not none or @stray is not none }
  claim if succeeds and result is some(openings) {
    within_limits(valves, openings) and every at, valve in valves {
      openings[at] == (left_at(@lines, logged_name(valve)) else loaded[at])
    }
  }

  // No opening in that run is dropped for want of a valve.
  claim if succeeds and result is not none {
    every name: Text {
      if left_at(@lines, name) is not none { valves.any(valve => logged_name(valve) == name) }
    }
  }

  // Nor is a move passed over for want of its heading, or because it's an earlier run's.
  claim if succeeds { not has_stray_entry(@lines) }

  if @stray is some(stray) { fail cannot(stray.reason()) }
  run = @runs.last else return none
  if run.damaged_line is some(number) {
    fail cannot("its last real run is garbled or cut short, at line {number}")
  }

  if run.moves_due != 0 {
    fail cannot("its last real run is cut short, and lacks a move")
  }

  names = valves.map(valve => logged_name(valve))
  for name, _ in run.openings {
    count = names.count(known => known == name)
    if count == 0 { fail cannot("the network has no valve named {name}") }
    if count > 1 { fail cannot("more than one valve is logged as {name}") }
  }

  may_lack_openings = @ending.may_lack_openings(run.stage, @section.is_last_run)
  var openings = List<Opening>()
  for at, valve in valves {
    if not run.openings.has(names[at]) and may_lack_openings {
      fail cannot("its last real run may be cut short, and has no opening for {valve.name}")
    }

    opening = run.openings.get(names[at]) else loaded[at]
    if not (valve.min_opening <= opening <= valve.max_opening) {
      fail cannot("{valve.name} was left at {opening}%, which is outside its limits")
    }

    openings.push(opening)
  }

  openings
}
