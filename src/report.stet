// Words an hour's entry in the log for the morning shift.

import unicode
import zone { Zone }
import ./network { Network, Node, Opening }
import ./plan { Outlook }
import ./rebalance { Round, search_time }
import ./session { Trial }
import ./supply { find_cut_off }

// The details are whole lines, and are indented.
pub type Entry {
  pub readonly is_balanced: Bool,
  pub readonly headline: Text,
  pub readonly outlooks: List<Outlook>,
  pub readonly details: Text,
}
  claim @headline.starts_with(
    if @is_balanced { "balanced, " } else { "UNBALANCED, no valve moved" }
  )

// For an hour that ended before any setting was tried.
pub fn skipped(reason: Str) -> Entry { unbalanced(reason, [], "") }

fn unbalanced(reason: Str, outlooks: [Outlook], details: Str) -> Entry {
  Entry { is_balanced: false, headline: "UNBALANCED, no valve moved: {reason}", outlooks, details }
}

pub fn describe(network: Network, round: Round) -> Entry {
  claim result.is_balanced == (round.outcome is :balanced(_))
  claim every at, outlook in result.outlooks {
    if outlook is :ok {
      round.prospect is some(prospect) and prospect.plan.balances(at + 1)
    }
  }

  effort = effort_lines(round)
  outlooks = round.prospect?.outlooks() else []
  match round.outcome {
    :balanced(trial) => {
      moves = move_rows(network, round.before, trial.setting)
      energy = energy_words(trial.solution.watt_hours, round.prospect?.least_watt_hours)
      Entry {
        is_balanced: true,
        headline: "balanced, {Int(moves.size).with_noun("valve", "valves")} moved, {energy}",
        outlooks,
        details: effort + indented(moves) + pressure_lines(network, round.demands, trial),
      }
    }
    :no_setting_works(unchanged) => unbalanced(
      why_none_works(round),
      outlooks,
      effort + unchanged_lines(network, round.demands, unchanged),
    )
    :too_late_to_move(unchanged) => unbalanced(
      "it was too late in the hour to move a valve",
      outlooks,
      effort + unchanged_lines(network, round.demands, unchanged),
    )
    :hour_over => unbalanced("the hour was over before its setting could be applied", [], effort)
    :solver_down => unbalanced("the solver isn't working", [], effort)
  }
}

fn energy_words(watt_hours: Int, least: Int?) -> Text {
  var words = "{in_kwh(watt_hours)} kWh"
  if least is some(cheapest) and watt_hours > cheapest {
    words.add(" ({in_kwh(watt_hours - cheapest)} above the cheapest)")
  }

  words
}

fn in_kwh(watt_hours: Int) -> Text { (F64(watt_hours) / 1000.0).to_fixed(3) }

// Follows the headline of the hour that starts at `hour`. There's none without a plan.
pub fn Entry.ahead_line(self, hour: Moment, local: Zone) -> Text? {
  if @outlooks.is_empty() { return none }
  items = List.filled_by(@outlooks.size, at => {
    "{local.format("%H:%M", hour + 1h * (at + 1))} {outlook_words(@outlooks[at])}"
  })

  "  Ahead: {items.join(", ")}"
}

table outlook_words(outlook: Outlook) -> Str {
  :ok          => "ok"
  :no_forecast => "no forecast"
  :unknown     => "unknown"
  :at_risk     => "at risk"
}

// A setting that crashed the solver might have worked.
fn why_none_works(round: Round) -> Str {
  if round.unsolved == 0 {
    "no setting tried holds every node in its band"
  } else if round.unsolved == round.tried {
    "the solver crashed on every setting tried"
  } else {
    "the solver crashed on part of the search, and no setting that it solved works"
  }
}

fn effort_lines(round: Round) -> Text {
  var lines = "  Tried {round.tried.with_noun("setting", "settings")}.\n"
  if round.ran_out_of_time { lines.add("  The search was stopped after {search_time}.\n") }
  if round.recoveries > 0 {
    crashes = round.recoveries.with_noun("crash", "crashes")
    changes = Int(round.changes_replayed).with_noun("change", "changes")
    lines.add("  Recovered from {crashes} of the solver by reloading and replaying {changes}.\n")
  }

  if round.unsolved > 0 {
    lines.add(
      "  Passed over {round.unsolved.with_noun("setting", "settings")} that kept crashing it.\n"
    )
  }

  lines
}

fn move_rows(network: Network, before: [Opening], after: [Opening]) -> List<List<Text>> {
  var rows = List<List<Text>>()
  for at, valve in network.valves {
    if before[at] == after[at] { continue }
    rows.push(["valve {valve.name}", "{before[at]}% -> {after[at]}%"])
  }

  rows
}

fn unchanged_lines(network: Network, demands: [F64], unchanged: Trial?) -> Text {
  if unchanged is some(trial) {
    pressure_lines(network, demands, trial)
  } else {
    "  There are no pressures, since the solver crashes on the valves as they are.\n"
  }
}

fn pressure_lines(network: Network, demands: [F64], trial: Trial) -> Text {
  cut_off = find_cut_off(network, trial.setting)
  var rows = List<List<Text>>()
  for at, node in network.nodes {
    rows.push(
      if cut_off[at] {
        node_row(node, "cut off", if node.needs_water(demands[at]) { " LOW" } else { "" })
      } else {
        pressure = trial.solution.pressures[at]
        miss = node.miss(pressure)
        warning = if miss < 0.0 { " LOW" } else if miss > 0.0 { " HIGH" } else { "" }
        node_row(node, "{pressure.to_fixed(2)} m", warning)
      }
    )
  }

  indented(rows)
}

fn node_row(node: Node, pressure: Str, warning: Str) -> List<Text> {
  ["node {node.name}", pressure, "({node.min_pressure} to {node.max_pressure}){warning}"]
}

fn indented(rows: [List<Text>]) -> Text {
  unicode.format_table(rows, [:left, :right]).lines().map(line => "  {line}\n").join("")
}
