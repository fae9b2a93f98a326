// What the log has said so far about its real runs, and whether the last one's record adds up.

import ./log_line { Line }
import ./network { Opening }

// A real run's heading, which has no hour if it's garbled or cut short.
pub data Heading { name: Text, first_hour: Moment? }

// How far a run's record goes.
pub type Stage = heading | resumed_line | entries

// One real run's lines, from its heading or from where it last restated its openings.
pub type Record {
  pub readonly heading: Heading,
  pub readonly stage: Stage = :heading,
  pub readonly next_hour: Moment?,  // Any may follow restated openings.
  pub readonly moves_due: Int = 0,  // The latest headline's moves that have yet to be read.
  pub readonly openings: Map<Text, Opening> = Map(),
  pub readonly damaged_line: Int? = none,  // The first that doesn't fit.
}
  claim if @stage is :heading { @openings.is_empty() and @moves_due == 0 }

// Returns false if the line can't come next, so that part of the record is lost or wrong. `is_own`
// is whether the line above it stands under this run's heading.
fn Record.add(edit self, line: Line, is_own: Bool) -> Bool {
  match line {
    :balancing(_, first_hour) | :still_balancing(_, first_hour) => return first_hour is not none
    _ if not is_own => {}
    :resumed(openings) => {
      if @stage is not :heading { return false }
      (@stage, @openings) = (:resumed_line, openings)
    }
    :headline(hour, move_count) => {
      if not @is_next_hour(hour) or @moves_due != 0 { return false }
      (@stage, @next_hour, @moves_due) = (:entries, hour + 1h, move_count)
    }

    // A first move isn't compared with the network file, which may have been edited since.
    :move(valve, from, to) => {
      if @moves_due == 0 or (@openings.get(valve) else from) != from { return false }
      @moves_due -= 1
      @openings[valve] = to
    }

    // Just under the heading, it may be what's left of the Resumed line.
    :unsafe_note | :other => return @stage is not :heading
    :garbled | :garbled_heading => return false
    :rehearsing(_) | :still_rehearsing | :cut_heading => {}
    :restated(_) | :moved_in(_) | :overlap | :safe_note => {}
  }

  true
}

pub fn Record.is_next_hour(self, hour: Moment) -> Bool { (@next_hour else hour) == hour }

// Whether all of its hours so far, and at least its first, had ended by then.
fn Record.is_over_by(self, moment: Moment) -> Bool {
  first = @heading.first_hour else return true
  max(first + 1h, @next_hour else first) <= moment
}

pub type RealRuns {
  pub readonly last: Record? = none,

  // How many go by each name. A run that restates its openings is taken to be the only one.
  counts: Map<Text, Int> = Map(),
}
  claim if @last is some(record) { @counts.has(record.heading.name) }

pub fn RealRuns.new() -> RealRuns { RealRuns {} }

fn RealRuns.begin(edit self, heading: Heading) {
  @counts.increment(heading.name)
  @last = Record { heading, next_hour: heading.first_hour }
}

fn RealRuns.restate(edit self, heading: Heading, openings: Map<Text, Opening>) {
  @counts[heading.name] = 1
  @last = Record { heading, stage: :entries, next_hour: none, openings }
}

// `author` is the real run that the line stands under, if any. `is_own` is as for `Record.add`.
pub fn RealRuns.add(edit self, line: Line, number: Int, author: read Heading?, is_own: Bool) {
  if author is some(heading) {
    if line is :balancing(_, _) { @begin(heading) }
    if line is :restated(openings) { @restate(heading, openings) }
  }

  edit record = @last else return
  if not record.add(line, is_own) { record.damaged_line = record.damaged_line else number }
}

pub fn RealRuns.is_last(self, heading: Heading) -> Bool {
  @last is some(record) and record.heading.name == heading.name
}

// Whether two of them have this heading.
pub fn RealRuns.has_twins(self, heading: Heading) -> Bool { (@counts.get(heading.name) else 0) > 1 }

// Whether they can't overlap this run, whose log they've replaced. The log doesn't show which run
// began first, so they're taken to be older if the last of them was over by its first hour.
pub fn RealRuns.are_older_than(self, heading: Heading) -> Bool {
  record = @last else return true
  not @counts.has(heading.name) and heading.first_hour is some(first) and record.is_over_by(first)
}
