// The lines in which a run tells the log who it is, and where its valves stand. log_line.stet reads
// them back.

import zone { Zone }
import ./log_line { hour_format, logged_name, overlap_line }
import ./network { Opening, Valve }

pub data Identity { is_real: Bool, network_file: Text, first_hour: Moment, local: Zone }

// Where a run has got to.
pub data Standing {
  valves: List<Valve>,
  openings: List<Opening>,
  move_hours: Set<Moment>,  // The start of each hour that's known to have had its step.
} where openings.size == valves.size

pub fn Identity.label(self, hour: Moment) -> Text { @local.format(hour_format, hour) }

fn Identity.name(self) -> Text { "{@network_file} from {@label(@first_hour)}" }

pub fn Identity.heading(self) -> Text {
  "{if @is_real { "Balancing" } else { "Rehearsing" }} {@name()}"
}

pub fn Identity.first_lines(self, standing: Standing, is_resumed: Bool) -> Text {
  if is_resumed { "{@heading()}\n  Resumed: {standing.list_openings()}" } else { @heading() }
}

// Goes before its next entry, if that wouldn't otherwise stand under its heading.
pub fn Identity.continuation(self) -> Text {
  "Still {if @is_real { "balancing" } else { "rehearsing" }} {@name()}"
}

// The continuation for the earlier of two real runs that have the same heading.
pub fn Identity.overlap_notice(self) -> Text { "{@continuation()}\n{overlap_line}" }

// The continuation for a log that has been replaced. A real run can be resumed from it.
pub fn Identity.restatement(self, standing: Standing) -> Text {
  if not @is_real { return @continuation() }

  // The full stop shows that the line is whole.
  var lines = "{@continuation()}\n  Openings: {standing.list_openings()}."

  // An earlier one can't overlap any hour that's still going on when this run's first begins.
  hours = standing.move_hours.keys().filter(moved => moved > @first_hour - 2h).sorted()
  if not hours.is_empty() {
    lines.add("\n  Moved in: {hours.map(hour => @label(hour)).join(", ")}")
  }

  lines
}

fn Standing.list_openings(self) -> Text {
  if @valves.is_empty() { return "none" }
  List.filled_by(@valves.size, at => "{logged_name(@valves[at])} {@openings[at]}%").join(", ")
}
