// Lays a plan out as a table.
import unicode
import ./forecast { Interval }
import ./plan { Plan, Step, Totals }
import ./power { Places }
import ./units { Kwh }

// The cell under each heading has that part of the interval or its step, in full.
spec fn is_row_for(
  cells: [Text],
  interval: Interval,
  step: Step,
  places: Places,
  has_costs: Bool,
) -> Bool {
  cells.size == (if has_costs { 8 } else { 6 })
    and cells[0] == interval.time
    and cells[1] == fixed_point_text(interval.price.units, 4)
    and match step.action {
      :idle => cells[2] == "idle" and cells[3] == fixed_point_text(0, places)
      :charge(mw) => cells[2] == "charge" and cells[3] == fixed_point_text(mw, places)
      :discharge(mw) => cells[2] == "discharge" and cells[3] == fixed_point_text(mw, places)
    }
    and cells[4] == fixed_point_text(step.charge_mwh.units, 6)
    and cells[5] == fixed_point_text(step.cash.units, 2)
    and if has_costs {
      cells[6] == fixed_point_text(step.fees.units, 2)
        and cells[7] == fixed_point_text(step.wear.units, 2)
    }
}

// There are the headings, and then one row for each interval, in order.
spec fn are_rows_for(rows: [List<Text>], intervals: [Interval], plan: Plan) -> Bool {
  has_costs = plan.totals is not none
  intervals.size == plan.steps.size
    and rows.size == intervals.size + 1
    and (if has_costs {
      rows[0] == ["time", "price", "action", "power_mw", "charge_mwh", "cash", "fees", "wear"]
    } else {
      rows[0] == ["time", "price", "action", "power_mw", "charge_mwh", "cash"]
    })
    and every at in 0..intervals.size {
      is_row_for(rows[at + 1], intervals[at], plan.steps[at], plan.power_places, has_costs)
    }
}

fn row(interval: Interval, step: Step, places: Places, has_costs: Bool) -> List<Text> {
  claim is_row_for(result, interval, step, places, has_costs)

  (action, mw) = match step.action {
    :idle => ("idle", i128(0))
    :charge(mw) => ("charge", mw)
    :discharge(mw) => ("discharge", mw)
  }

  var cells: List<Text> = [
    interval.time,
    "{interval.price}",
    action,
    power.text(mw, places),
    "{step.charge_mwh}",
    "{step.cash}",
  ]

  if has_costs { cells.append(["{step.fees}", "{step.wear}"]) }
  cells
}

fn mwh_text(kwh: Kwh) -> Text {
  require kwh >= 0
  claim result == fixed_point_text(kwh, 3)

  fraction = "{kwh % 1000}"
  "{kwh / 1000}.{"0".repeat(3 - fraction.size)}{fraction}"
}

// The lines between the blank one and the profit's.
spec fn lines_for(given: Totals?) -> [u8] {
  totals = given else return []
  "Bought: ".bytes
    + fixed_point_text(totals.bought_kwh, 3)
    + " MWh\nSold: ".bytes
    + fixed_point_text(totals.sold_kwh, 3)
    + " MWh\nFull cycles: ".bytes
    + fixed_point_text(totals.full_cycles.units, 2)
    + "\nCash: ".bytes
    + fixed_point_text(totals.cash.units, 2)
    + "\nFees: ".bytes
    + fixed_point_text(totals.fees.units, 2)
    + "\nWear: ".bytes
    + fixed_point_text(totals.wear.units, 2)
    + "\n".bytes
}

fn totals_text(given: Totals?) -> Text {
  claim result == lines_for(given)

  totals = given else return ""
  "Bought: {mwh_text(totals.bought_kwh)} MWh\n"
    + "Sold: {mwh_text(totals.sold_kwh)} MWh\n"
    + "Full cycles: {totals.full_cycles}\n"
    + "Cash: {totals.cash}\n"
    + "Fees: {totals.fees}\n"
    + "Wear: {totals.wear}\n"
}

pub fn format(intervals: [Interval], plan: Plan) -> Text {
  require intervals.size == plan.steps.size
  claim any unicode.format_table(cells, _) returned lines {
    are_rows_for(cells, intervals, plan)
      and result
        == lines.bytes
          + "\n".bytes
          + lines_for(plan.totals)
          + "Expected profit: ".bytes
          + fixed_point_text(plan.profit.units, 2)
          + "\n".bytes
  }

  has_costs = plan.totals is not none
  var headings: List<Text> = ["time", "price", "action", "power_mw", "charge_mwh", "cash"]
  if has_costs { headings.append(["fees", "wear"]) }
  var rows: List<List<Text>> = [headings]
  for at, interval in intervals {
    rows.push(row(interval, plan.steps[at], plan.power_places, has_costs))
  }

  columns =
    unicode.format_table(rows, [:left, :right, :left, :right, :right, :right, :right, :right])
  "{columns}\n{totals_text(plan.totals)}Expected profit: {plan.profit}\n"
}
