// Lays a plan out as a table.
import unicode
import ./forecast { Interval }
import ./plan { Plan, Step, Totals, covered }
import ./power { Places }
import ./units { Kwh, Minutes }

// The cell under each heading has that part of the step or its first interval, in full.
spec fn is_row_for(
  cells: [Text],
  interval: Interval,
  step: Step,
  places: Places,
  has_costs: Bool,
  block_minutes: Minutes?,
) -> Bool {
  cells.size == (if has_costs { 8 } else { 6 })
    and cells[0] == interval.time
    and match block_minutes {
      none => step.span == 1 and cells[1] == fixed_point_text(interval.price.units, 4)
      some(minutes) => cells[1] == fixed_point_text(minutes * step.span, 0)
    }
    and match step.action {
      :idle => cells[2] == "idle" and cells[3] == fixed_point_text(0, places)
      :charge(mw) => cells[2] == "charge" and cells[3] == fixed_point_text(mw, places)
      :discharge(mw) => cells[2] == "discharge" and cells[3] == fixed_point_text(mw, places)
    }
    and cells[4] == fixed_point_text(step.charge_mwh.units, 6)
    and cells[5] == fixed_point_text(step.cash.units, 2)
    and if has_costs {
      cells[6] == fixed_point_text(step.fees.units, 2)
        and cells[7] == fixed_point_text(step.wear.units, 2)
    }
}

// There are the headings, and then one row for each step, in order.
spec fn are_rows_for(
  rows: [List<Text>],
  intervals: [Interval],
  plan: Plan,
  block_minutes: Minutes?,
) -> Bool {
  has_costs = plan.totals is not none
  second = if block_minutes is none { "price" } else { "minutes" }
  intervals.size == covered(plan.steps)
    and rows.size == plan.steps.size + 1
    and (if has_costs {
      rows[0] == ["time", second, "action", "power_mw", "charge_mwh", "cash", "fees", "wear"]
    } else {
      rows[0] == ["time", second, "action", "power_mw", "charge_mwh", "cash"]
    })
    and every at in 0..plan.steps.size {
      first = intervals[covered(plan.steps[..at])]
      is_row_for(rows[at + 1], first, plan.steps[at], plan.power_places, has_costs, block_minutes)
    }
}

fn row(
  interval: Interval,
  step: Step,
  places: Places,
  has_costs: Bool,
  block_minutes: Minutes?,
) -> List<Text> {
  proved require block_minutes is not none or step.span == 1
  claim is_row_for(result, interval, step, places, has_costs, block_minutes)

  (action, mw) = match step.action {
    :idle => ("idle", i128(0))
    :charge(mw) => ("charge", mw)
    :discharge(mw) => ("discharge", mw)
  }

  var cells: List<Text> = [
    interval.time,
    if block_minutes is some(minutes) { "{i128(minutes) * step.span}" } else { "{interval.price}" },
    action,
    power.text(mw, places),
    "{step.charge_mwh}",
    "{step.cash}",
  ]

  if has_costs { cells.append(["{step.fees}", "{step.wear}"]) }
  cells
}

fn mwh_text(kwh: Kwh) -> Text {
  require kwh >= 0
  claim result == fixed_point_text(kwh, 3)

  fraction = "{kwh % 1000}"
  "{kwh / 1000}.{"0".repeat(3 - fraction.size)}{fraction}"
}

// The lines between the blank one and the profit's.
spec fn lines_for(given: Totals?) -> [u8] {
  totals = given else return []
  "Bought: ".bytes
    + fixed_point_text(totals.bought_kwh, 3)
    + " MWh\nSold: ".bytes
    + fixed_point_text(totals.sold_kwh, 3)
    + " MWh\nFull cycles: ".bytes
    + fixed_point_text(totals.full_cycles.units, 2)
    + "\nCash: ".bytes
    + fixed_point_text(totals.cash.units, 2)
    + "\nFees: ".bytes
    + fixed_point_text(totals.fees.units, 2)
    + "\nWear: ".bytes
    + fixed_point_text(totals.wear.units, 2)
    + "\n".bytes
}

fn totals_text(given: Totals?) -> Text {
  claim result == lines_for(given)

  totals = given else return ""
  "Bought: {mwh_text(totals.bought_kwh)} MWh\n"
    + "Sold: {mwh_text(totals.sold_kwh)} MWh\n"
    + "Full cycles: {totals.full_cycles}\n"
    + "Cash: {totals.cash}\n"
    + "Fees: {totals.fees}\n"
    + "Wear: {totals.wear}\n"
}

// For a plan in blocks, `block_minutes` is the length of one interval. Each row then shows its
// whole length in place of a price.
pub fn format(intervals: [Interval], plan: Plan, block_minutes: Minutes? = none) -> Text {
  require plan.steps.sum(step => step.span) == intervals.size
  require block_minutes is not none or plan.steps.all(step => step.span == 1)
  claim any unicode.format_table(cells, _) returned lines {
    are_rows_for(cells, intervals, plan, block_minutes)
      and result
        == lines.bytes
          + "\n".bytes
          + lines_for(plan.totals)
          + "Expected profit: ".bytes
          + fixed_point_text(plan.profit.units, 2)
          + "\n".bytes
  }

  has_costs = plan.totals is not none
  second = if block_minutes is none { "price" } else { "minutes" }
  var headings: List<Text> = ["time", second, "action", "power_mw", "charge_mwh", "cash"]
  if has_costs { headings.append(["fees", "wear"]) }
  spec top = headings
  var rows: List<List<Text>> = [headings], first = 0
  for at, step in plan.steps {
    invariant first == covered(plan.steps[..at]) and rows.size == at + 1 and rows[0] == top
    invariant every done in 0..at {
      interval = intervals[covered(plan.steps[..done])]
      is_row_for(
        rows[done + 1],
        interval,
        plan.steps[done],
        plan.power_places,
        has_costs,
        block_minutes,
      )
    }

    rows.push(row(intervals[first], step, plan.power_places, has_costs, block_minutes))
    first += step.span
  }

  columns =
    unicode.format_table(rows, [:left, :right, :left, :right, :right, :right, :right, :right])
  "{columns}\n{totals_text(plan.totals)}Expected profit: {plan.profit}\n"
}
