import time

fn at(text: Str) -> Moment { time.parse(text) else panic("that's a time") }

test "a heading gives its first hour, whatever the network file is called" {
  name = each("a.net", "my town from 2020-01-01 00:00 +0000", "Rehearsing é")
  first = at("2027-01-07T16:30:00Z")
  expect parse("Balancing {name} from 2027-01-07 22:00 +0530")
    == :balancing(" {name} from 2027-01-07 22:00 +0530", first)
  expect parse("Rehearsing {name} from 2027-01-07 11:30 -0500") == :rehearsing(first)
}

test "a heading that's cut short has no hour" {
  rest = " a.net from 2027-01-07 22:00 +0000"
  expect parse("Balancing{rest[..each(0..rest.size)]}") is :balancing(_, none)
  for whole in ["Rehearsing{rest}", "Still rehearsing{rest}"] {
    for size in 1..whole.size { expect parse(whole[..size]) == :cut_heading }
  }
}

test "a headline says how many moves follow it" {
  for (outcome, count) in [
    ("balanced, 0 valves moved, 17.440 kWh", 0),
    ("balanced, 1 valve moved, 23.446 kWh (0.439 above the cheapest)", 1),
    ("balanced, 1,200 valves moved, 0.000 kWh", 1200),
    ("UNBALANCED, no valve moved: f.csv: balanced, 2 valves moved", 0),
  ] {
    expect parse("2027-01-07 22:00 +0000  {outcome}")
      == :headline(at("2027-01-07T22:00:00Z"), count)
  }
}

test "a headline that's cut short never gives another count" {
  whole = "2027-01-07 22:00 +0000  balanced, 12 valves moved, 0.000 kWh"
  expect parse(whole[..each(1..whole.size)]) is :garbled_heading | :garbled | :headline(_, 12)
}

test "a move is read only if it's whole, and both openings are percentages" {
  expect parse("  valve east   25% -> 100%") == :move("east", 25, 100)
  for rest in ["", "25% ->", "25% -> 3", "25% -> 101%", "25% -> -3%", "2x% -> 30%", "2% -> 3% 4%"] {
    expect parse("  valve east  {rest}") == :garbled
  }
}

test "a Resumed line gives each valve one opening" {
  expect parse("  Resumed: north 35%, east 0%")
    == :resumed(Map.of_pairs([("north", 35), ("east", 0)]))
  for rest in ["", "a", "a 3", "a 35%,", "a 35%, b", "a 35% b 2%", "a 35%, a 35%", "a 350%"] {
    expect parse("  Resumed: {rest}") == :garbled
  }
}

test "other lines say nothing, unless they may be what's left of the record" {
  expect parse(each("  Tried 11 settings.", "  node valve  5.00 m  (5 to 60)")) == :other
  expect parse("Seen, AB") == :unsafe_note
  expect parse(each("", "#", "# Balancing a from 2027-01-07 22:00 +0000")) == :safe_note
  expect parse("2027-01-07 22:00 +0000  balanc") == :garbled
  expect parse(each("\u{0}\u{0}", "x\u{0}", "2027-01", "Rexearsing a from 2027-01-07 22:00 +0000"))
    == :garbled_heading
}

test "a line that has run into a heading may be one, however it begins" {
  start = each("  Tried 11 settings.", "2027-01-07 22:00 +0000  UNBALANCED", "Seen, AB")
  expect parse("{start}Balancing a from 2027-01-07 22:00 +0000") == :garbled_heading
}
