# Storage Dispatch Optimizer

Plans a grid battery's charging and discharging for the most profit, given a forecast of prices.

    stet build
    tmp/main example/prices.csv example/battery.json --minutes 60

```text
time      price  action       power_mw  charge_mwh      cash
09:00   42.0000  idle         0.000000   50.000000      0.00
10:00   44.0000  discharge   47.500000    0.000000   2090.00
11:00  -15.0000  charge     100.000000   95.000000   1500.00
12:00  -30.0000  charge     100.000000  190.000000   3000.00
13:00  -12.5000  charge      10.526316  200.000000    131.58
14:00   20.0000  idle         0.000000  200.000000      0.00
15:00   95.0000  discharge   90.000000  105.263158   8550.00
16:00  140.0000  discharge  100.000000    0.000000  14000.00
17:00   60.0000  idle         0.000000    0.000000      0.00
18:00   38.0000  charge      52.631579   50.000000  -2000.00

Expected profit: 27271.58
```

Each row gives the power to hold at the grid meter for the whole interval, the charge at its end,
and the money made or spent. `--minutes` is the length of every interval.

The exit code is 0 for a plan, 1 if the final charge can't be reached (the message says how close
the battery can get), 2 for a mistake in the command or a file, and 3 if the plan couldn't be
written.

## The files

**The prices** are CSV with a header, and one row for each interval, in order. The `price` column is
money per MWh, and may be negative. A `time` column, if there is one, labels the rows.

**The battery** is JSON, like [example/battery.json](example/battery.json), and needs every field.

| Field | Meaning | Range |
|-|-|-|
| `capacity_mwh` | The most that it can hold | 0 to 500,000, in steps of 0.001 |
| `start_charge_mwh` | What it holds at the start | 0 to the capacity, in steps of 0.001 |
| `final_charge_mwh` | Exactly what it must hold at the end | the same |
| `max_charge_mw` | The top power that it takes from the grid | 0 to 500,000, in steps of 0.001 |
| `max_discharge_mw` | The top power that it gives to the grid | the same |
| `charge_loss_percent` | The share of bought energy that isn't stored | 0 to 99.99, in steps of 0.01 |
| `discharge_loss_percent` | The share of energy taken out that isn't sold | the same |

## Method and precision

The search is dynamic programming over piecewise-linear profit curves (src/search.stet), in exact
integer arithmetic. Prices are rounded to four places as they're read. After that, nothing is
rounded until it's printed: MWh to six places, and money to two.

Power is printed to six places, or to as many more as it takes to follow the plan. Holding just the
printed powers from start to end gives every printed charge to within 0.000001 MWh, and each row's
cash and the profit to within 0.01. So a battery that's run that way may pass empty or full, or miss
the final charge, by up to 1 Wh.

Energy is counted in units of under 0.002 Wh, chosen so that every limit is a whole number of them.
So finer steps would earn nothing more: once each interval's direction is fixed, what's left is a
network flow problem, and that has a best answer in whole numbers.

A year of five-minute prices takes about 2 seconds and 50 MB for a four-hour battery, and 30 seconds
for a 100-hour one. The slow case is an unbroken run of thousands of negative prices that keep
falling. A month of those takes 10 seconds for the first battery, and minutes for the second.

## What's proved, and what's tested

These are proved for every battery and list of prices, whenever the planner finishes. The claims are
on `make` in src/plan.stet, and those that tie its units to MW, MWh and losses are in
src/units.stet.

- No interval both charges and discharges.
- Every power is within its limit, every charge is between empty and full, and the last is the final
  charge. That holds before and after rounding.
- No plan in whole units of energy that keeps those limits earns more.
- The final charge is called unreachable only if no such plan reaches it. If one does, there's a
  plan, unless the prices are refused as too large to count.
- Each power, charge and amount of money is the exact one, rounded to its last place.
- If the final charge is the starting one, the profit is never below zero.

These are only tested:

- Reading the two files, laying out the table, and the messages and exit codes.
- That finer steps of energy earn nothing more, by comparing with a separate search in floats.
- That the battery rests when a move would gain nothing.
- Which prices are too large to count, and that the rest never overflow. The arithmetic is also
  checked as it runs, so an overflow would stop the program and not give a wrong plan.
- That the planner finishes. test/year.sh plans a whole year, and follows the printed plan.
