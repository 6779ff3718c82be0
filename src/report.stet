// Lays a plan out as a table.
import unicode
import ./forecast { Interval }
import ./plan { Plan, Step }
import ./power { Places }

fn row(interval: Interval, step: Step, places: Places) -> List<Text> {
  (action, mw) = match step.action {
    :idle => ("idle", i128(0))
    :charge(mw) => ("charge", mw)
    :discharge(mw) => ("discharge", mw)
  }

  [
    interval.time,
    "{interval.price}",
    action,
    power.text(mw, places),
    "{step.charge_mwh}",
    "{step.cash}",
  ]
}

pub fn format(intervals: [Interval], plan: Plan) -> Text {
  require intervals.size == plan.steps.size

  var rows: List<List<Text>> = [["time", "price", "action", "power_mw", "charge_mwh", "cash"]]
  for at, interval in intervals { rows.push(row(interval, plan.steps[at], plan.power_places)) }
  columns = unicode.format_table(rows, [:left, :right, :left, :right, :right, :right])
  "{columns}\nExpected profit: {plan.profit}\n"
}
