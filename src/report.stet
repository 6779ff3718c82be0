// Lays a plan out as a table.
import unicode
import ./forecast { Interval }
import ./plan { Plan, Step }
import ./power { Places }

// The cell under each heading has that part of the interval or its step, in full.
spec fn is_row_for(cells: [Text], interval: Interval, step: Step, places: Places) -> Bool {
  cells.size == 6
    and cells[0] == interval.time
    and cells[1] == fixed_point_text(interval.price.units, 4)
    and match step.action {
      :idle => cells[2] == "idle" and cells[3] == fixed_point_text(0, places)
      :charge(mw) => cells[2] == "charge" and cells[3] == fixed_point_text(mw, places)
      :discharge(mw) => cells[2] == "discharge" and cells[3] == fixed_point_text(mw, places)
    }
    and cells[4] == fixed_point_text(step.charge_mwh.units, 6)
    and cells[5] == fixed_point_text(step.cash.units, 2)
}

// There are the headings, and then one row for each interval, in order.
spec fn are_rows_for(rows: [List<Text>], intervals: [Interval], plan: Plan) -> Bool {
  intervals.size == plan.steps.size
    and rows.size == intervals.size + 1
    and rows[0] == ["time", "price", "action", "power_mw", "charge_mwh", "cash"]
    and every at in 0..intervals.size {
      is_row_for(rows[at + 1], intervals[at], plan.steps[at], plan.power_places)
    }
}

fn row(interval: Interval, step: Step, places: Places) -> List<Text> {
  claim is_row_for(result, interval, step, places)

  (action, mw) = match step.action {
    :idle => ("idle", i128(0))
    :charge(mw) => ("charge", mw)
    :discharge(mw) => ("discharge", mw)
  }

  [
    interval.time,
    "{interval.price}",
    action,
    power.text(mw, places),
    "{step.charge_mwh}",
    "{step.cash}",
  ]
}

pub fn format(intervals: [Interval], plan: Plan) -> Text {
  require intervals.size == plan.steps.size
  claim any unicode.format_table(cells, _) returned lines {
    are_rows_for(cells, intervals, plan)
      and result
        == lines.bytes
          + "\nExpected profit: ".bytes
          + fixed_point_text(plan.profit.units, 2)
          + "\n".bytes
  }

  var rows: List<List<Text>> = [["time", "price", "action", "power_mw", "charge_mwh", "cash"]]
  for at, interval in intervals { rows.push(row(interval, plan.steps[at], plan.power_places)) }
  columns = unicode.format_table(rows, [:left, :right, :left, :right, :right, :right])
  "{columns}\nExpected profit: {plan.profit}\n"
}
