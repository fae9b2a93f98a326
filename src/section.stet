// Whose each line of the log is, going by the latest line that is or may be a heading.

import ./log_line { Line }
import ./real_runs { Heading, RealRuns }

pub type Author = real_run(Heading) | rehearsal(next_hour: Moment?) | unknown

// Why an entry can't be taken for the last real run's or for a rehearsal's.
pub type Doubt = no_heading | damaged_heading(line: Int) | earlier_run(line: Int)

// The lines since that heading.
pub type Section {
  pub readonly author: Author,
  pub readonly is_last_run: Bool = false,  // Whether the author is the last real run so far.
  pub readonly doubt: Doubt? = none,       // About an entry that came next.

  // The latest line since the last entry that may really be another run's heading. It's blamed if
  // the next entry is out of turn.
  suspect_line: Int? = none,

  // Whether a person has written here, which gives the author a reason to name itself again.
  has_note: Bool = false,
}

pub fn Section.new() -> Section { Section { author: :unknown, doubt: :no_heading } }

// `runs` are those above this line.
pub fn Section.add(edit self, line: Line, number: Int, runs: RealRuns) {
  match line {
    :balancing(name, first_hour) => self = Section {
      author: :real_run(Heading { name, first_hour }),
      is_last_run: true,
    }
    :still_balancing(name, first_hour) => {
      heading = Heading { name, first_hour }
      doubt = @doubt_about_going_on(heading, number, runs)
      self = Section { author: :real_run(heading), is_last_run: runs.is_last(heading), doubt }
    }
    :rehearsing(first_hour) => self = Section {
      author: :rehearsal(first_hour),
      suspect_line: number,
    }
    :still_rehearsing => self = Section { author: :rehearsal(none) }
    :cut_heading | :garbled_heading => self = Section {
      author: :unknown,
      doubt: :damaged_heading(number),
    }
    :restated(_) => if @author is :real_run(_) { @restate(runs) }
    :overlap => @doubt = :earlier_run(number)
    :headline(hour, _) => @start_entry(hour, runs)
    :garbled => @expect_hour(none)  // It may have been a headline.
    :safe_note => @has_note = true
    :unsafe_note => (@has_note, @suspect_line) = (true, number)
    :resumed(_) | :moved_in(_) | :move(_, _, _) | :other => {}
  }
}

// About the entries of a real run that says, just below this section, that it's going on.
fn Section.doubt_about_going_on(self, heading: Heading, number: Int, runs: RealRuns) -> Doubt? {
  if runs.last is none { return :no_heading }

  // A run has no reason to name itself just below its own lines, so that's its twin.
  is_twin = runs.has_twins(heading) and @is_last_run and not @has_note
  if is_twin or not runs.is_last(heading) { :earlier_run(number) } else { none }
}

// A run that restates its openings becomes the last, but may still overlap those above it.
fn Section.restate(edit self, runs: RealRuns) {
  if @is_last_run or @follows_older_log(runs) { @doubt = none }
  @is_last_run = true
}

// An entry that isn't for its run's next hour may be another run's, whose heading is lost. With no
// line to suspect, the last real run's is damage to its own record instead.
fn Section.start_entry(edit self, hour: Moment, runs: RealRuns) {
  if @is_out_of_turn(hour, runs) {
    if @suspect_line is some(number) {
      @doubt = :damaged_heading(number)
    } else if @author is :rehearsal(_) {
      @doubt = :no_heading
    }
  }

  @suspect_line = none
  @expect_hour(hour + 1h)
}

fn Section.is_out_of_turn(self, hour: Moment, runs: RealRuns) -> Bool {
  if @author is :rehearsal(some(next_hour)) { return hour != next_hour }
  @is_last_run and runs.last is some(record) and not record.is_next_hour(hour)
}

// Only a rehearsal's next hour is kept here, since a real run's is in its record.
fn Section.expect_hour(edit self, next_hour: Moment?) {
  if @author is :rehearsal(_) { @author = :rehearsal(next_hour) }
}

pub fn Section.real_run(self) -> read Heading? {
  if @author is :real_run(heading) { heading } else { none }
}

// Whether it's a real run's, and all of `runs` were over before that began.
pub fn Section.follows_older_log(self, runs: RealRuns) -> Bool {
  @author is :real_run(heading) and runs.are_older_than(heading)
}

pub fn Section.is_surely_rehearsal(self) -> Bool { @author is :rehearsal(_) and @doubt is none }
