// Where the log's last real run left the valves. The log is read a line at a time, since years of
// a city's pressures needn't fit in memory.

import ./log_line { Line, logged_name }
import ./network { Opening, Valve, within_limits }

pub type CannotResume { pub readonly reason: Text }

fn cannot(reason: Str) -> CannotResume { CannotResume { reason } }

// The real run that a line after these would stand under.
spec fn writer(lines: [Line]) -> Text? {
  last = lines.last() else return none
  match last {
    :balancing(name, _) | :still_balancing(name, _) => name
    :rehearsing(_) | :still_rehearsing | :cut_heading | :garbled_heading => none
    else => writer(lines[..lines.size - 1])
  }
}

// A run's record begins at its heading, and again wherever it restates its openings.
spec fn last_real_run(lines: [Line]) -> Text? {
  last = lines.last() else return none
  before = lines[..lines.size - 1]
  match last {
    :balancing(name, _) => name
    :restated(_) if writer(before) is not none => writer(before)
    else => last_real_run(before)
  }
}

// Whether a line that follows these is the last real run's.
spec fn ends_in_real_run(lines: [Line]) -> Bool {
  writer(lines) is not none and writer(lines) == last_real_run(lines)
}

// The valve's last move in the last real run's record, or else the opening that this begins with.
pub spec fn left_at(lines: [Line], valve: Str) -> Opening? {
  last = lines.last() else return none
  before = lines[..lines.size - 1]
  match last {
    :balancing(_, _) => none
    :restated(openings) if writer(before) is not none => openings.get(valve)
    :move(moved, _, to) if ends_in_real_run(before) and moved == valve => to
    :resumed(openings) if ends_in_real_run(before) =>
      left_at(before, valve) else openings.get(valve)
    else => left_at(before, valve)
  }
}

// Whether a line that follows these stands under a rehearsal's whole heading.
spec fn ends_in_rehearsal(lines: [Line]) -> Bool {
  last = lines.last() else return false
  match last {
    :rehearsing(_) | :still_rehearsing => true
    :balancing(_, _) | :still_balancing(_, _) | :cut_heading | :garbled_heading => false
    else => ends_in_rehearsal(lines[..lines.size - 1])
  }
}

// Whether an entry since the last real run began stands under neither its heading nor a
// rehearsal's.
spec fn has_stray_entry(lines: [Line]) -> Bool {
  last = lines.last() else return false
  before = lines[..lines.size - 1]
  match last {
    :balancing(_, _) => false
    :restated(_) if writer(before) is not none and not ends_in_real_run(before) => false
    :headline(_, _) | :move(_, _, _) =>
      has_stray_entry(before) or not (ends_in_real_run(before) or ends_in_rehearsal(before))
    else => has_stray_entry(before)
  }
}

// Whether any line but a rehearsal's says that a valve moved in this hour.
pub spec fn was_moved_in(lines: [Line], hour: Moment) -> Bool {
  last = lines.last() else return false
  before = lines[..lines.size - 1]
  says_so = match last {
    :headline(start, move_count) => start == hour and move_count > 0
    :moved_in(hours) => hours.has(hour)
    else => false
  }

  was_moved_in(before, hour) or (says_so and not ends_in_rehearsal(before))
}

// Whatever a rehearsal writes, it doesn't change where a valve was left.
pub proof fn rehearsal_changes_nothing(log: [Line], rehearsal: [Line], valve: Str) {
  require rehearsal.first() is some(:rehearsing(_) | :still_rehearsing)
  require every line in rehearsal { line is not :balancing(_, _) | :still_balancing(_, _) }
  claim left_at(log + rehearsal, valve) == left_at(log, valve)
  claim last_real_run(log + rehearsal) == last_real_run(log)
  claim writer(log + rehearsal) is none

  if rehearsal.size > 1 {
    rehearsal_changes_nothing(log, rehearsal[..rehearsal.size - 1], valve)
  }
}

// How far a run's record goes.
type Stage = heading | resumed_line | entries

// A real run's heading.
data Heading { name: Text, first_hour: Moment? }

// What the log has said so far about one real run.
type Run {
  heading: Heading,
  has_twin: Bool = false,  // Whether an earlier run in the log has the same name.
  stage: Stage = :heading,
  next_hour: Moment?,  // Any may follow restated openings.
  moves_due: Int = 0,  // The latest headline's moves that have yet to be read.
  openings: Map<Text, Opening> = Map(),
}
  claim if @stage is :heading { @openings.is_empty() and @moves_due == 0 }

// Returns false if the line can't be the run's next, so that part of its record is lost or wrong.
fn Run.add(edit self, line: Line) -> Bool {
  match line {
    :resumed(openings) => {
      if @stage is not :heading { return false }
      (@stage, @openings) = (:resumed_line, openings)
    }
    :headline(hour, move_count) => {
      if (@next_hour else hour) != hour or @moves_due != 0 { return false }
      (@stage, @next_hour, @moves_due) = (:entries, hour + 1h, move_count)
    }

    // A first move isn't compared with the network file, which may have been edited since.
    :move(valve, from, to) => {
      if @moves_due == 0 or (@openings.get(valve) else from) != from { return false }
      @moves_due -= 1
      @openings[valve] = to
    }
    // It may be what's left of the Resumed line.
    :unsafe_note | :other => return @stage is not :heading
    :garbled => return false
    :balancing(_, _) | :still_balancing(_, _) | :rehearsing(_) | :still_rehearsing => {}
    :cut_heading | :garbled_heading | :restated(_) | :moved_in(_) | :overlap | :safe_note => {}
  }

  true
}

// Whether all of its hours so far, and at least its first, had ended by then.
fn Run.is_over_by(self, moment: Moment) -> Bool {
  first = @heading.first_hour else return true
  max(first + 1h, @next_hour else first) <= moment
}

// Why an entry can't be taken for the last real run's or for a rehearsal's.
type Doubt = no_heading | damaged_heading(line: Int) | earlier_run(line: Int)

// An entry that there's a doubt about.
data Stray { line: Int, doubt: Doubt }

fn Stray.reason(self) -> Text {
  match @doubt {
    :no_heading => "a run's heading and openings are lost, at line {@line}"
    :damaged_heading(above) =>
      "the entry at line {@line} stands under line {above}, which may be a damaged heading"
    :earlier_run(above) =>
      "its real runs overlap: the entry at line {@line}, under line {above}, is an earlier run's"
  }
}

// The lines since the latest one that is or may be a heading.
type Section {
  writer: Heading? = none,         // If that's a real run's.
  rehearsal_hour: Moment? = none,  // The next hour, if it's a rehearsal's.
  doubt: Doubt? = none,            // About an entry that came next.
  suspect_line: Int? = none,       // What would be to blame, if that entry came out of turn.
  has_note: Bool = false,
}

fn Section.stray_at(self, line: Int) -> Stray? { Stray { line, doubt: try @doubt } }

// An entry that isn't for its run's next hour may be another run's, whose heading is lost.
fn Section.start_entry(edit self, hour: Moment, real_run_hour: Moment?) {
  if (real_run_hour else @rehearsal_hour else hour) != hour {
    if @suspect_line is some(number) {
      @doubt = :damaged_heading(number)
    } else if @writer is none {
      @doubt = :no_heading
    }
  }

  @suspect_line = none
  if @writer is none { @rehearsal_hour = hour + 1h }
}

pub type History {
  ends_in_line_break: Bool,
  ends_in_safe_note: Bool = false,
  line_count: Int = 0,
  names: Set<Text> = Set(),  // Of the real runs so far.
  section: Section = Section { doubt: :no_heading },

  // The last real run, and what has come since it began.
  run: Run? = none,
  damaged_line: Int? = none,  // The first one in its record.
  stray: Stray? = none,       // The first since it began.
  was_resumed: Bool = false,  // Whether a rehearsal has resumed from it.

  // The start of each hour in which a real run moved a valve, or one that may have been real did.
  pub readonly move_hours: Set<Moment> = Set(),
  pub readonly lines: ProofOnly<List<Line>> = proof_only([]),
}
  claim @run?.heading.name == last_real_run(@lines) and @section.writer?.name == writer(@lines)
  claim if @run is some(run) and @damaged_line is none {
    every valve: Text { run.openings.get(valve) == left_at(@lines, valve) }
  }

  claim @section.doubt is not none or ends_in_real_run(@lines) or ends_in_rehearsal(@lines)
  claim if has_stray_entry(@lines) { @stray is not none }
  claim every hour: Moment {
    if was_moved_in(@lines, hour) { @move_hours.has(hour) }
  }

pub fn History.new(ends_in_line_break: Bool) -> History { History { ends_in_line_break } }

fn History.is_in_run(self) -> Bool {
  @section.writer is some(heading) and @run is some(run) and heading.name == run.heading.name
}

pub fn History.add(edit self, line: Line) {
  claim identical(@lines, old @lines + [line])

  @line_count += 1
  is_in_run = @is_in_run()
  if line is :headline(hour, _) {
    @section.start_entry(hour, if is_in_run { @run?.next_hour } else { none })
  }

  if @belongs_to_entry(line) { @stray = @stray else @section.stray_at(@line_count) }
  if @section.writer is not none or @section.doubt is not none {
    if line is :headline(hour, move_count) and move_count > 0 { @move_hours.add(hour) }
    if line is :moved_in(hours) { @move_hours.extend(hours) }
  }

  var fits = true
  match line {
    :balancing(name, first_hour) => {
      heading = Heading { name, first_hour }
      @run = Run { heading, has_twin: @names.has(name), next_hour: first_hour }
      (@damaged_line, @stray, @was_resumed) = (none, none, false)
      @names.add(name)
      @section = Section { writer: heading }
      fits = first_hour is not none
    }
    :still_balancing(name, first_hour) => {
      @section = Section { writer: Heading { name, first_hour }, doubt: @doubt_about(name) }

      // There has been a real run, even if its entry was lost too.
      if @run is none { @stray = @stray else @section.stray_at(@line_count) }
      fits = first_hour is not none
    }
    :restated(openings) => if copy @section.writer is some(heading) {
      if is_in_run {
        @section.doubt = none
      } else if @is_older_log(heading) {
        (@stray, @section.doubt) = (none, none)
      } else {
        @stray = @stray else @section.stray_at(@line_count)
      }

      @names.add(heading.name)
      @run = Run { heading, stage: :entries, next_hour: none, openings }
      @damaged_line = none
    }
    :overlap => @section.doubt = :earlier_run(@line_count)
    :rehearsing(first_hour) => @section = Section {
      rehearsal_hour: first_hour,
      suspect_line: @line_count,
    }
    :still_rehearsing => @section = Section {}
    :cut_heading | :garbled_heading => {
      @section = Section { doubt: :damaged_heading(@line_count) }
      fits = line is :cut_heading or not is_in_run
    }
    :resumed(_) if not is_in_run => @was_resumed = true
    :garbled if not is_in_run => @section.rehearsal_hour = none
    else => if is_in_run and edit @run is some(run) { fits = run.add(line) }
  }

  if not fits { @damaged_line = @damaged_line else @line_count }
  if line is :unsafe_note { @section.suspect_line = @line_count }
  if line is :unsafe_note | :safe_note { @section.has_note = true }
  @ends_in_safe_note = line is :safe_note
  @lines = proof_only(@lines + [line])
}

// A Resumed line counts as an entry if a real run may be lacking it.
fn History.belongs_to_entry(self, line: Line) -> Bool {
  match line {
    :headline(_, _) | :move(_, _, _) | :garbled => true
    :resumed(_) => @run?.stage is none | some(:heading)
    :restated(_) => @section.writer is none
    else => false
  }
}

// About the entries of the real run that says that it's going on.
fn History.doubt_about(self, name: Str) -> Doubt? {
  run = @run else return :no_heading

  // A run has no reason to name itself just below its own lines.
  is_twin = run.has_twin and @is_in_run() and not @section.has_note
  if name != run.heading.name or is_twin { :earlier_run(@line_count) } else { none }
}

// Whether the lines so far can't overlap this run, whose log they've replaced. They don't show
// which run began first, so they're taken to be older if their last real run was over by its first
// hour.
fn History.is_older_log(self, heading: Heading) -> Bool {
  run = @run else return true
  not @names.has(heading.name) and heading.first_hour is some(first) and run.is_over_by(first)
}

// A Resumed line that's cut off just after an opening looks whole. So does the log, once a
// rehearsal has added the line break, but one with --resume would have refused to.
fn History.may_lack_openings(self, stage: Stage) -> Bool {
  may_be_cut = not @ends_in_line_break and not @ends_in_safe_note
  match stage {
    :heading => @is_in_run() and may_be_cut
    :resumed_line => if @is_in_run() { may_be_cut } else { not @was_resumed }
    :entries => false
  }
}

// Returns where each valve starts, or none if there's no real run. `loaded` has the network file's
// openings.
pub fn History.openings(self, valves: [Valve], loaded: [Opening]) -> List<Opening>? {
  require loaded.size == valves.size
  claim if succeeds { (result is none) == (last_real_run(@lines) is none) }
  claim if fails { last_real_run(@lines) is not none or @stray is not none }
  claim if succeeds and result is some(openings) {
    within_limits(valves, openings) and every at, valve in valves {
      openings[at] == (left_at(@lines, logged_name(valve)) else loaded[at])
    }
  }

  // No opening in that run is dropped for want of a valve.
  claim if succeeds and result is not none {
    every name: Text {
      if left_at(@lines, name) is not none { valves.any(valve => logged_name(valve) == name) }
    }
  }

  // Nor is a move passed over for want of its heading, or because it's an earlier run's.
  claim if succeeds { not has_stray_entry(@lines) }

  if @stray is some(stray) { fail cannot(stray.reason()) }
  run = @run else return none
  if @damaged_line is some(number) {
    fail cannot("its last real run is garbled or cut short, at line {number}")
  }

  if run.moves_due != 0 {
    fail cannot("its last real run is cut short, and lacks a move")
  }

  names = valves.map(valve => logged_name(valve))
  for name, _ in run.openings {
    count = names.count(known => known == name)
    if count == 0 { fail cannot("the network has no valve named {name}") }
    if count > 1 { fail cannot("more than one valve is logged as {name}") }
  }

  var openings = List<Opening>()
  for at, valve in valves {
    if not run.openings.has(names[at]) and @may_lack_openings(run.stage) {
      fail cannot("its last real run may be cut short, and has no opening for {valve.name}")
    }

    opening = run.openings.get(names[at]) else loaded[at]
    if not (valve.min_opening <= opening <= valve.max_opening) {
      fail cannot("{valve.name} was left at {opening}%, which is outside its limits")
    }

    openings.push(opening)
  }

  openings
}
