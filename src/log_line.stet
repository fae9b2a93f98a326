// What one line of the log says about the runs in it and their valves.

import unicode
import zone
import ./network { Opening, Valve }

// How an hour is written, in local time.
pub const hour_format = "%Y-%m-%d %H:%M %z"
const hour_size = "2027-01-07 22:00 +0000".size

// A run goes by the rest of its heading, which has no hour if it's garbled or cut short. Valves go
// by their `logged_name`.
pub type Line =
  | balancing(run: Text, first_hour: Moment?)
  | still_balancing(run: Text, first_hour: Moment?)
  | rehearsing(first_hour: Moment)
  | still_rehearsing
  | resumed(openings: Map<Text, Opening>)
  | restated(openings: Map<Text, Opening>)
  | moved_in(hours: List<Moment>)
  | overlap
  | headline(hour: Moment, move_count: Int)
  | move(valve: Text, from: Opening, to: Opening)
  | cut_heading      // It begins as a heading does, but a note may too.
  | garbled_heading  // It may have been any line, even a heading.
  | garbled          // It's what's left of a line under a heading.
  | safe_note        // It's blank or begins with "# ", so it can't be anything else.
  | unsafe_note      // It looks like a person's note, but may be what's left of a heading.
  | other            // It's indented, and says nothing about the valves.

// The moves are written as a table, which replaces or drops a few unprintable characters.
pub fn logged_name(valve: Valve) -> Text {
  unicode.format_table([[valve.name]], []).trim_suffix("\n")
}

// A run's name can't show that it's the earlier of two that have the same heading.
pub const overlap_line = "  Overlap: a later run has the same heading."

// A line may pass several of these tests, so their order matters.
pub fn parse(line: Str) -> Line {
  // A safe note may quote anything, even a whole heading.
  if line is "" | "#" or line.starts_with("# ") { return :safe_note }

  // An indented line that ends as a heading does has run into one, by losing its line break.
  first_hour = heading_hour(line)
  if line.starts_with(" ") and first_hour is none { return parse_detail(line) }

  // A heading's first words say whose it is, however damaged the rest may be.
  if parse_heading(line, first_hour) is some(heading) { return heading }

  // An indented line of a log that was saved as UTF-16 has NUL bytes, but they hide no heading.
  if line.starts_with("\0 \0 \0") { return :garbled }

  // Any other line may hide one, even if it begins as a sound headline or a note does.
  if line.has(0) or first_hour is not none { return :garbled_heading }
  if parse_headline(line) is some(headline) { return headline }
  if parse_hour(line.first_bytes(hour_size)) is not none { return :garbled }
  if is_note(line) { :unsafe_note } else { :garbled_heading }
}

// Returns none unless the line begins as a heading does.
fn parse_heading(line: Str, first_hour: Moment?) -> Line? {
  // A real run's heading counts even without its hour, so that an older run isn't resumed instead.
  if line.strip_prefix("Balancing") is some(run) { return :balancing(run, first_hour) }

  // A rehearsal's has to be whole, since the moves under it are passed over.
  if first_hour is some(hour) {
    if line.starts_with("Rehearsing ") { return :rehearsing(hour) }
    if line.starts_with("Still rehearsing ") { return :still_rehearsing }
  }

  // This takes "Still" alone before the next test can, since that may be either kind of run's.
  if ["Balancing", "Rehearsing", "Still rehearsing"].any(word => begins_as(line, word)) {
    return :cut_heading
  }

  if not begins_as(line, "Still balancing") { return none }
  :still_balancing(line.strip_prefix("Still balancing") else "", first_hour)
}

fn parse_detail(line: Str) -> Line {
  if line.strip_prefix("  valve ") is some(rest) { return parse_move(rest) else :garbled }
  if line.strip_prefix("  Resumed: ") is some(rest) { return parse_resumed(rest) else :garbled }
  if line.strip_prefix("  Openings: ") is some(rest) { return parse_restated(rest) else :garbled }
  if line.strip_prefix("  Moved in: ") is some(rest) { return parse_moved_in(rest) else :garbled }
  if line == overlap_line { :overlap } else { :other }
}

// A power cut can end a line anywhere, even within its first word.
fn begins_as(line: Str, word: Str) -> Bool { line.starts_with(word) or word.starts_with(line) }

fn heading_hour(line: Str) -> Moment? {
  parse_hour(try line.last_bytes(" from ".size + hour_size).strip_prefix(" from "))
}

// Whether it's something that a person added, and not what's left of a heading or a headline.
fn is_note(line: Str) -> Bool {
  line[0].is_letter() and parse_hour(line.last_bytes(hour_size)) is none
}

fn parse_hour(text: Str) -> Moment? {
  if text.size != hour_size { return none }
  (try zone.parse(hour_format, text)).moment()
}

fn parse_headline(line: Str) -> Line? {
  (label, some(outcome)) = line.cut_text("  ") else return none
  hour = try parse_hour(label)
  if outcome.starts_with("UNBALANCED") { return :headline(hour, 0) }
  (count, some(_)) = (try outcome.strip_prefix("balanced, ")).cut_text(" valve") else return none
  :headline(hour, try count.replace(",", "").parse_digits(10))
}

// A name has no spaces, but may have commas and percent signs.
fn parse_move(text: Str) -> Line? {
  [valve, from, "->", to] = text.words().list() else return none
  :move(valve, try parse_opening(from), try parse_opening(to))
}

fn parse_resumed(text: Str) -> Line? { :resumed(try parse_openings(text)) }

fn parse_restated(text: Str) -> Line? {
  if text == "none." { return :restated(Map()) }
  :restated(try parse_openings(try text.strip_suffix(".")))
}

fn parse_moved_in(text: Str) -> Line? {
  var hours = List<Moment>()
  for label in text.split(',') { hours.push(try parse_hour(label.trim())) }
  :moved_in(hours)
}

fn parse_openings(text: Str) -> Map<Text, Opening>? {
  words = text.words().list()
  if words.is_empty() or words.size % 2 != 0 { return none }
  var openings = Map<Text, Opening>()
  for at in 0..words.size by 2 {
    if openings.has(words[at]) { return none }
    is_last = at + 2 == words.size
    opening = if is_last { words[at + 1] } else { try words[at + 1].strip_suffix(",") }
    openings[words[at]] = try parse_opening(opening)
  }

  openings
}

// Without its percent sign, a number could be the start of a larger one.
fn parse_opening(text: Str) -> Opening? {
  Opening.of(try (try text.strip_suffix("%")).parse_digits(10))
}
