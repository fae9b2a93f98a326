import random

const ten = "2027-01-07T22:00:00Z"

fn read_whole(forecast: Str) -> List<F64> {
  hour = time.parse(ten) else panic("that's a time")
  nodes = ["a", "b"].map(name => Node { name, min_pressure: 20.0, max_pressure: 60.0 })
  demands_at(forecast, hour, nodes)
}

fn read(rows: Str) -> List<F64> { read_whole("hour,node,demand\n{rows}") }

fn problem(rows: Str) -> Text {
  _ = read(rows) catch e { return e.reason }
  "it was read"
}

test "the hour's rows are found in any order and any time zone" {
  expect read("{ten},b,2.5\n2027-01-07T23:00:00Z,a,9\n2027-01-07T23:00:00+01:00, a , 0\n")
    == [0.0, 2.5]
}

type Tenths = Int where 0 <= it <= 1_000_000

// The claims would allow every forecast to be refused.
test "a complete hour is read, among others in any order" (a: Tenths, b: Tenths, seed: u64) {
  demands = [F64(a) / 10.0, F64(b) / 10.0]
  var rows: List<Text> = ["{ten},a,{demands[0]}\n", "{ten},b,{demands[1]}\n"]
  for other in ["2027-01-07T21:00:00Z", "2027-01-07T22:30:00Z", "2027-01-07T22:00:00+01:00"] {
    rows.append(["{other},a,7\n", "{other},b,8\n"])
  }

  var rng = random.new(seed)
  rng.shuffle(edit rows)
  expect read(rows.join("")) == demands
}

expect read("{ten},a,0\n{ten},b,100000\n") == [0.0, 100_000.0]

test "a bad demand in another hour doesn't spoil this one" {
  expect read("{ten},a,1\n{ten},b,2\n2027-01-07T23:00:00Z,c,\n") == [1.0, 2.0]
}

test "an hour needs just one demand for each node" {
  expect problem("") == "it has no demands for this hour"
  expect problem("2027-01-06T22:00:00Z,a,1\n") == "it has no demands for this hour"
  expect problem("{ten},a,1\n") == "b has no demand for this hour"
  expect problem("{ten},a,1\n{ten},a,1\n") == "a has two demands for this hour"
  expect problem("{ten},a,1\n{ten},b,1\n{ten},c,1\n") == "the network has no node named c"
}

test "a demand has to be a number in range" {
  demand = each("", "lots", "-1", "nan", "inf", "1e999", "100001")
  expect problem("{ten},a,{demand}\n") == "the demand at a has to be a number from 0 to 100000"
}

test "a time needs its date and offset" {
  expect problem("22:00,a,1\n") == `"22:00" isn't a time such as 2027-01-07T22:00:00+01:00`
  expect problem("2027-01-07T22:00:00,a,1\n").contains("isn't a time")
}

test "a damaged forecast is read in full or refused" (at: u8, byte: u8?) {
  var rows = copy "{ten},a,1.5\n{ten},b,20\n".bytes
  index = Int(at) % rows.size
  if byte is some(other) { rows[index] = other } else { rows.truncate(index) }
  demands = read(rows.utf8_lossy()) catch _ { return }
  expect demands.size == 2 and demands.all(demand => 0.0 <= demand <= 100_000.0)
}

test "a forecast that's cut off in its last number isn't taken for a small demand" {
  expect problem("{ten},a,1\n{ten},b,16.8\n".trim_suffix("6.8\n"))
    == "its last row has no line break, so it may be cut short"
}

test "wherever a forecast is cut, the hour has its true demands or none" (
  a: Tenths,
  b: Tenths,
  seed: u64,
  line_break_is_crlf: Bool,
) {
  demands = [F64(a) / 10.0, F64(b) / 10.0]
  var rng = random.new(seed), columns: List<Size> = [0, 1, 2]
  var rows: List<List<Text>> = [
    ["{ten}", "a", "{demands[0]}"],
    ["{ten}", "b", "{demands[1]}"],
    ["2027-01-07T23:00:00Z", "a", "75"],
  ]

  rng.shuffle(edit columns)
  rng.shuffle(edit rows)
  rows.insert(0, ["hour", "node", "demand"])
  line_break = if line_break_is_crlf { "\r\n" } else { "\n" }
  whole = rows.map(row => "{columns.map(at => row[at]).join(",")}{line_break}").join("")

  expect read_whole(whole) == demands
  for size in 0..whole.size {
    found = read_whole(whole.first_bytes(size)) catch _ { continue }
    expect found == demands
  }
}

test "a spreadsheet's blank row doesn't spoil the forecast" {
  expect read("{ten},a,1\n{ten},b,2\n,,\n") == [1.0, 2.0]
}

table Filler   | line: Str {
  empty_line   | ""
  empty_cells  | ",,"
  quoted_cells | `"","",""`
  spaced_cells | " , , "
}

test "rows with nothing in them change nothing, wherever they are" (
  fillers: List<Filler>,
  seed: u64,
) {
  var rows: List<Text> = ["{ten},a,1", "{ten},b,2"], rng = random.new(seed)
  for filler in fillers { rows.push(filler.line) }
  rng.shuffle(edit rows)
  expect read_whole("\u{feff}hour,node,demand\r\n{rows.join("\r\n")}\r\n") == [1.0, 2.0]
}

test "a row that lacks only its time isn't taken for a blank one" {
  expect problem("{ten},a,1\n{ten},b,2\n{each(",a,", ",,9")}\n").contains("isn't a time")
}
