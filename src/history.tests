import ./samples { plain_valve }

// The file has north at 20% and east at 10%.
fn resume(log: Str, names: [Str] = ["north", "east"]) -> List<Opening>? {
  var history = History.new(log.ends_with("\n"))
  for line in log.lines() { history.add(log_line.parse(line)) }
  history.openings(names.map(name => plain_valve(5, 80, 5, name)), [20, 10])
}

fn refusal(log: Str, names: [Str] = ["north", "east"]) -> Text {
  _ = resume(log, names) catch e { return e.reason }
  "none"
}

const heading = "Balancing a.net from 2027-01-06 22:00 +0000\n"

const entries = """
  2027-01-06 22:00 +0000  balanced, 2 valves moved, 23.928 kWh
    Tried 11 settings.
    valve north  40% -> 45%
    valve east   30% -> 28%
    node town  55.44 m  (50 to 60)
  2027-01-06 23:00 +0000  UNBALANCED, no valve moved: the solver isn't working
  2027-01-07 00:00 +0000  balanced, 1 valve moved, 24.273 kWh
    Tried 11 settings.
    valve north  45% -> 50%
    node town  54.43 m  (50 to 60)

  """

const night: Text = "{heading}  Resumed: north 40%, east 30%\n{entries}"

// It's for the hour at which `night` stops.
const rehearsal = """
  Rehearsing a.net from 2027-01-07 01:00 +0000
  2027-01-07 01:00 +0000  balanced, 1 valve moved, 24.273 kWh
    valve north  50% -> 55%

  """

test "a valve starts at its last move, or else the Resumed line, or else the file's opening" {
  expect resume(night) == [50, 28]
  expect resume(night.replace("\n", "\r\n"), ["east", "north"]) == [28, 50]
  expect resume("{heading}  Resumed: north 40%, east 30%\n") == [40, 30]
  expect resume(heading) == [20, 10]
}

test "a log with no real run gives no openings" {
  expect resume(each("", "\n", rehearsal, "  node town  5", "Still r{rehearsal[1..]}")) is none
}

const still = "Still balancing a.net from 2027-01-06 22:00 +0000\n"
const restated: Text = "{still}  Openings: north 50%, east 28%.\n"

test "entries without their heading and openings are refused, until a later real run" {
  cases: List<(Text, Int)> = [
    (entries, 1),
    ("  node town  5\n  valve north  40% -> 45%\n", 2),
    ("{still}{entries}", 1),
    ("{rehearsal}{still}{entries}", 4),
    ("{entries}{rehearsal}", 1),
  ]
  for (log, line) in cases {
    expect refusal(log) == "a run's heading and openings are lost, at line {line}"
    expect resume("{log}{night}") == [50, 28]
  }
}

test "restated openings stand for all of their run's record before them" {
  earlier = each("", rehearsal, entries, night, night[..150], night.replace("2027", "2026"))
  expect resume("{earlier}\n{restated}{later_entry}") == [47, 28]
}

test "restated openings that are cut short are refused" {
  cut = restated[..each("Still balancing".size..restated.size - 1)]
  expect resume(each(copy cut, "{cut}\n{rehearsal}")) fails CannotResume { .. }
}

test "the file's openings may have been edited since a run that began at them" {
  expect resume("{heading}{entries}") == [50, 28]
}

test "neither an earlier run nor a later rehearsal gives an opening, even if its end is damaged" {
  expect resume("{night}{heading}") == [20, 10]
  expect resume("{heading}  valve gone  1% -> 2\n\u{0}\n{night}") == [50, 28]
  expect resume("{night}{rehearsal}  Resumed: gone 1%\n  valve gone  1% -> 2\n\u{0}") == [50, 28]
  expect resume("{night}{rehearsal[..each(0..=rehearsal.size)]}") == [50, 28]
}

test "notes, a change of the clocks and damage to the pressures don't matter" {
  expect resume("{night}\nSeen by the morning shift\n") == [50, 28]
  expect resume(night.replace("07 00:00 +0000", "07 01:00 +0100")) == [50, 28]
  expect resume(night.replace("de town  55.44", "\u{0}")) == [50, 28]
}

test "a record that doesn't add up is refused, at the line where that shows" {
  for (whole, damaged, line) in [
    ("from 2027", "from 2x27", 1),
    ("  Resumed:", each("  Resxmed:", "xxResumed:"), 2),
    ("east 30%", "east 3o%", 2),
    ("east 30%", "east 31%", 6),
    ("  valve east   30% -> 28%\n", "", 7),
    ("2 valves", "1 valve", 6),
    ("07 00:00", "06 23:00", 9),
    ("-> 45%", "-> 44%", 11),
    ("  node town  54.43", "  Resumed: east 9%\n", 12),
  ] {
    expect refusal(night.replace(whole, damaged))
      == "its last real run is garbled or cut short, at line {line}"
  }

  expect refusal("{night}\u{0}\u{0}").ends_with("at line 13")
  expect refusal(night.replace("2027-01-06 23:00", "x027-01-06 23:00"))
    == "the entry at line 9 stands under line 8, which may be a damaged heading"
}

test "a valve that the network lacks, or can't tell from another, is named" {
  expect refusal(night, ["north", "west"]) == "the network has no valve named east"
  expect refusal(night, ["north", "north\u{200e}"]) == "more than one valve is logged as north"
}

test "a valve has to have been left within its limits" {
  opening = each(4, 5, 80, 81)
  expect refusal("{heading}  Resumed: north {opening}%, east 30%\n")
    == if 5 <= opening <= 80 {
      "none"
    } else {
      "north was left at {opening}%, which is outside its limits"
    }
}

test "a valve that's new starts at the file's opening" {
  after = each(
    "",
    "2027-01-06 22:00 +0000  UNBALANCED, no valve moved: the solver isn't working\n{rehearsal}",
    "Rehearsing a.net from 2027-01-07 22:00 +0000\n  Resumed: north 40%, east 10%\n{rehearsal}",
  )
  expect resume("{heading}  Resumed: north 40%\n{after}") == [40, 10]
}

// The end of `text` in `night`.
fn end_of(text: Str) -> Int {
  (night.find_bytes(text) else panic("it's there")) + text.size
}

// A rehearsal adds the line break that a log lacks. A cut that leaves just the heading can't be
// told from a run without --resume.
test "a night that's cut anywhere is refused until the moves that it began are whole" {
  size = each(heading.size + 1..=night.size)
  cut = night[..size]
  log = each(copy cut, "{cut}{if cut.ends_with("\n") { "" } else { "\n" }}{rehearsal}")
  expected: List<Opening>? = if size >= end_of("-> 50%") {
    [50, 28]
  } else if end_of("-> 28%") <= size <= end_of("44 m  (50 to 60)\n")
      or end_of("UNBALANCED") <= size <= end_of("working\n") {
    [45, 28]
  } else if end_of("east 30%") <= size <= end_of("east 30%\n") {
    [40, 30]
  } else {
    none
  }

  if expected is none {
    expect resume(log) fails CannotResume { .. }
  } else {
    expect resume(log) == expected
  }
}

test "a heading that's cut short may have had a Resumed line" {
  expect resume("{night}{heading[..each("Balancing".size..heading.size)]}") fails CannotResume {
    ..,
  }
}

const later_entry = """
  2027-01-07 01:00 +0000  balanced, 1 valve moved, 24.273 kWh
    valve north  50% -> 47%

  """

test "a run's entries count after another's, if it says that they're its own" {
  expect resume(
    "{night}{rehearsal}Still balancing a.net from 2027-01-06 22:00 +0000\n{later_entry}"
  ) == [47, 28]
  expect refusal("{night}Still balancing a.net from 2027-01-06 21:00 +0000\n{later_entry}")
    == "its real runs overlap: the entry at line 14, under line 13, is an earlier run's"
  expect resume("{night}Still rehearsing a.net from 2027-01-06 22:00 +0000\n{later_entry}")
    == [50, 28]
  expect refusal("{night}{rehearsal}Still balancing a.net fr").ends_with("at line 16")
}

test "an older log, whose real run went on under a rehearsal's heading, is refused" {
  expect refusal("{night}{rehearsal}{later_entry}").ends_with("at line 16")
}

fn entry(hour: Int, from: Int, to: Int) -> Text {
  """
    2027-01-07 {hour.zero_pad(2)}:00 +0000  balanced, 1 valve moved, 24.273 kWh
      valve north  {from}% -> {to}%
      node town  54.43 m  (50 to 60)

    """
}

// Each entry is for the hour after the one above it, so that only the headings tell them apart.
fn shared_log() -> List<Text> {
  from = "a.net from 2027-01-07"
  log = "Balancing {from} 00:00 +0000\n  Resumed: north 20%, east 28%\n{entry(0, 20, 25)}"
    + "Rehearsing {from} 01:00 +0000\n{entry(1, 25, 30)}"
    + "Balancing {from} 02:00 +0000\n  Resumed: north 25%, east 28%\n{entry(2, 25, 35)}"
    + "Rehearsing {from} 03:00 +0000\n{entry(3, 35, 40)}"
    + "Still balancing {from} 02:00 +0000\n{entry(3, 35, 45)}{entry(4, 45, 50)}"
    + "Still rehearsing {from} 03:00 +0000\n{entry(4, 40, 55)}"
  log.lines().map(line => "{line}\n")
}

fn is_right_or_refused(log: Str) -> Bool {
  openings = resume(log) catch _ { return true }
  openings == [50, 28]
}

test "no damage to a heading starts a valve at the wrong opening" {
  lines = shared_log()
  expect resume(lines.join("")) == [50, 28]
  for at, line in lines {
    if not line.contains(" from ") { continue }
    (before, after) = (lines[..at].join(""), lines[at + 1..].join(""))
    for size in 1..line.size {
      expect is_right_or_refused("{before}{line[..size]}\n{after}")
      expect is_right_or_refused("{before}{"\0".repeat(size)}{line[size..]}{after}")
    }

    // The line break before it may be the byte that's hit.
    log = lines.join("")
    for hit in max(before.size - 1, 0)..before.size + line.size {
      for byte in ["", "x", "7", " ", "#", "\n", "\0", "\u{fffd}"] {
        expect is_right_or_refused("{log[..hit]}{byte}{log[hit + 1..]}")
      }
    }
  }
}

const note_starts: List<Text> = [
  "", "Seen", "R", "S", "B", "Rehearsing", "Still", "Still rehearsing", "Still balancing",
  "Balancing", "Überprüft", "2027-01-07", "  by AB",
]

const note_ends: List<Text> = ["", " fine. AB", " at 2027-01-07 03:00 +0000"]

test "no note starts a valve at the wrong opening, and one after a # never matters" {
  lines = shared_log()
  for at in 0..=lines.size {
    (before, after) = (lines[..at].join(""), lines[at..].join(""))
    for start in note_starts {
      for end in note_ends {
        expect is_right_or_refused("{before}{start}{end}\n{after}")
        expect resume("{before}# {start}{end}\n{after}") == [50, 28]
      }
    }
  }
}

test "a damaged heading matters only with an entry under it, and until the next real run" {
  damaged = each("R", "Still re", "Rehearsing a.net from 2027-01-0", "Bal", "\u{0}\u{0}", "--")
  log = "{night}{rehearsal}{damaged}\n"
  expect resume(log) == [50, 28] and resume("{log}{still}{later_entry}") == [47, 28]
  expect refusal("{log}Seen, AB\n{later_entry}")
    == "the entry at line 18 stands under line 16, which may be a damaged heading"
  expect resume("{log}{later_entry}{night}") == [50, 28]
}

test "a log whose only real heading is damaged is refused" {
  expect refusal(night.replace("Balancing", "Balxncing"))
    == "the entry at line 2 stands under line 1, which may be a damaged heading"
  expect resume(night.char_list().map(char => "{char}\u{0}").join("")) fails CannotResume { .. }
}

test "a note after a # needs no line break" {
  expect resume("{heading}# Seen") == [20, 10]
  expect resume("{heading}  Resumed: north 40%\n# Seen") == [40, 10]
}
