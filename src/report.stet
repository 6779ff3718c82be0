// Lays a plan out as a table.
import unicode
import ./forecast { Interval }
import ./plan { Plan, Step }
import ./units { Reading }

fn row(interval: Interval, step: Step) -> List<Text> {
  (action, power) = match step.action {
    :idle => ("idle", Reading(0))
    :charge(mw) => ("charge", mw)
    :discharge(mw) => ("discharge", mw)
  }

  [interval.time, "{interval.price}", action, "{power}", "{step.charge_mwh}", "{step.cash}"]
}

pub fn format(intervals: [Interval], plan: Plan) -> Text {
  require intervals.size == plan.steps.size

  var rows: List<List<Text>> = [["time", "price", "action", "power_mw", "charge_mwh", "cash"]]
  for at, interval in intervals { rows.push(row(interval, plan.steps[at])) }
  columns = unicode.format_table(rows, [:left, :right, :left, :right, :right, :right])
  "{columns}\nExpected profit: {plan.profit}\n"
}
