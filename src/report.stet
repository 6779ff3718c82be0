// Lays a plan out as a table.
import unicode
import ./forecast { Interval }
import ./plan { Plan, Row, Totals, covered }
import ./power
import ./units { Kwh }

// The cell under each heading has that part of the row or its first interval, in full.
spec fn are_cells_for(cells: [Text], interval: Interval, row: Row, plan: Plan) -> Bool {
  (places, has_costs) = (plan.power_places, plan.totals is not none)
  cells.size == (if has_costs { 8 } else { 6 })
    and cells[0] == interval.time
    and match plan.layout {
      :by_interval => row.span == 1 and cells[1] == fixed_point_text(interval.price.units, 4)
      :in_blocks(_) => cells[1] == fixed_point_text(plan.minutes * row.span, 0)
    }
    and match row.action {
      :idle => cells[2] == "idle" and cells[3] == fixed_point_text(0, places)
      :charge(mw) => cells[2] == "charge" and cells[3] == fixed_point_text(mw, places)
      :discharge(mw) => cells[2] == "discharge" and cells[3] == fixed_point_text(mw, places)
    }
    and cells[4] == fixed_point_text(row.charge_mwh.units, 6)
    and cells[5] == fixed_point_text(row.cash.units, 2)
    and if has_costs {
      cells[6] == fixed_point_text(row.fees.units, 2)
        and cells[7] == fixed_point_text(row.wear.units, 2)
    }
}

// There are the headings, and then the cells of each row, in order.
spec fn is_grid_for(grid: [List<Text>], intervals: [Interval], plan: Plan) -> Bool {
  has_costs = plan.totals is not none
  second = if plan.in_blocks() { "minutes" } else { "price" }
  intervals.size == covered(plan.rows)
    and grid.size == plan.rows.size + 1
    and (if has_costs {
      grid[0] == ["time", second, "action", "power_mw", "charge_mwh", "cash", "fees", "wear"]
    } else {
      grid[0] == ["time", second, "action", "power_mw", "charge_mwh", "cash"]
    })
    and every at in 0..plan.rows.size {
      first = intervals[covered(plan.rows[..at])]
      are_cells_for(grid[at + 1], first, plan.rows[at], plan)
    }
}

fn cells_for(interval: Interval, row: Row, plan: Plan) -> List<Text> {
  proved require plan.in_blocks() or row.span == 1
  claim are_cells_for(result, interval, row, plan)

  (action, mw) = match row.action {
    :idle => ("idle", i128(0))
    :charge(mw) => ("charge", mw)
    :discharge(mw) => ("discharge", mw)
  }

  var cells: List<Text> = [
    interval.time,
    if plan.in_blocks() { "{i128(plan.minutes) * row.span}" } else { "{interval.price}" },
    action,
    power.text(mw, plan.power_places),
    "{row.charge_mwh}",
    "{row.cash}",
  ]

  if plan.totals is not none { cells.append(["{row.fees}", "{row.wear}"]) }
  cells
}

fn mwh_text(kwh: Kwh) -> Text {
  require kwh >= 0
  claim result == fixed_point_text(kwh, 3)

  fraction = "{kwh % 1000}"
  "{kwh / 1000}.{"0".repeat(3 - fraction.size)}{fraction}"
}

// The lines between the blank one and the profit's.
spec fn lines_for(given: Totals?) -> [u8] {
  totals = given else return []
  "Bought: ".bytes
    + fixed_point_text(totals.bought_kwh, 3)
    + " MWh\nSold: ".bytes
    + fixed_point_text(totals.sold_kwh, 3)
    + " MWh\nFull cycles: ".bytes
    + fixed_point_text(totals.full_cycles.units, 2)
    + "\nCash: ".bytes
    + fixed_point_text(totals.cash.units, 2)
    + "\nFees: ".bytes
    + fixed_point_text(totals.fees.units, 2)
    + "\nWear: ".bytes
    + fixed_point_text(totals.wear.units, 2)
    + "\n".bytes
}

fn totals_text(given: Totals?) -> Text {
  claim result == lines_for(given)

  totals = given else return ""
  "Bought: {mwh_text(totals.bought_kwh)} MWh\n"
    + "Sold: {mwh_text(totals.sold_kwh)} MWh\n"
    + "Full cycles: {totals.full_cycles}\n"
    + "Cash: {totals.cash}\n"
    + "Fees: {totals.fees}\n"
    + "Wear: {totals.wear}\n"
}

// A block shows its whole length in place of a price.
pub fn format(intervals: [Interval], plan: Plan) -> Text {
  require plan.rows.sum(row => row.span) == intervals.size
  require plan.in_blocks() or plan.rows.all(row => row.span == 1)
  claim any unicode.format_table(cells, _) returned lines {
    is_grid_for(cells, intervals, plan)
      and result
        == lines.bytes
          + "\n".bytes
          + lines_for(plan.totals)
          + "Expected profit: ".bytes
          + fixed_point_text(plan.profit.units, 2)
          + "\n".bytes
  }

  has_costs = plan.totals is not none
  second = if plan.in_blocks() { "minutes" } else { "price" }
  var headings: List<Text> = ["time", second, "action", "power_mw", "charge_mwh", "cash"]
  if has_costs { headings.append(["fees", "wear"]) }
  spec top = headings
  var grid: List<List<Text>> = [headings], first = 0
  for at, row in plan.rows {
    invariant first == covered(plan.rows[..at]) and grid.size == at + 1 and grid[0] == top
    invariant every done in 0..at {
      interval = intervals[covered(plan.rows[..done])]
      are_cells_for(grid[done + 1], interval, plan.rows[done], plan)
    }

    grid.push(cells_for(intervals[first], row, plan))
    first += row.span
  }

  columns =
    unicode.format_table(grid, [:left, :right, :left, :right, :right, :right, :right, :right])
  "{columns}\n{totals_text(plan.totals)}Expected profit: {plan.profit}\n"
}
