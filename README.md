# Storage Dispatch Optimizer

Plans a grid battery's charging and discharging for the most profit, given a forecast of prices.
It can count [wear and grid fees](#wear-and-fees) too, and plan for the profit that's left, and it
can print the plan in [blocks](#blocks).

    stet build
    tmp/main example/prices.csv example/battery.json --minutes 60

```text
time      price  action       power_mw  charge_mwh      cash
09:00   42.0000  idle         0.000000   50.000000      0.00
10:00   44.0000  discharge   47.500000    0.000000   2090.00
11:00  -15.0000  charge     100.000000   95.000000   1500.00
12:00  -30.0000  charge     100.000000  190.000000   3000.00
13:00  -12.5000  charge      10.526316  200.000000    131.58
14:00   20.0000  idle         0.000000  200.000000      0.00
15:00   95.0000  discharge   90.000000  105.263158   8550.00
16:00  140.0000  discharge  100.000000    0.000000  14000.00
17:00   60.0000  idle         0.000000    0.000000      0.00
18:00   38.0000  charge      52.631579   50.000000  -2000.00

Expected profit: 27271.58
```

Each row gives the power to hold at the grid meter for the whole interval, the charge at its end,
and the money made or spent. `--minutes` is the length of every interval.

The exit code is 0 for a plan, 1 if the final charge can't be reached (the message says how close
the battery can get), 2 for a mistake in the command or a file, and 3 if the plan couldn't be
written. A closed pipe, as after `| head`, ends it quietly with 141. A final charge that's out of
reach is reported about as fast as the files can be read, whatever the prices and costs, but a
mistake in a file is reported first.

## The files

**The prices** are CSV in UTF-8, with a header, and one row for each interval, earliest first. The
`price` column is money per MWh, and may be negative. When it's the only column, a blank line after
the last price is refused with exit code 2, since it may be a missing price. The last price's own
line ending isn't a blank line. With two or more columns, blank lines at the end are ignored.

Each row has to be on one line, since a stray quote, such as a ditto mark, can join rows and hide a
price. A cell that holds a line break is refused with exit code 2, even in the header or an ignored
column. The message names the line where its row starts.

**The columns** are `price`, `time`, and the [two fees](#wear-and-fees), `buy_fee_per_mwh` and
`sell_fee_per_mwh`. A heading may be in any case, and have spaces around it. Any other column may be
a misnamed cost or time, so it gets no plan and exit code 2, and the message names the first one. A
missing `price` column, or a repeat of one of the four, is reported before that. A column with an
empty heading is ignored.

`--ignore-column NAME` leaves out every column of that name, matched in the same way, and you get the
plan that you would without them. Give it once for each name, as in
`--ignore-column note --ignore-column "wind speed"`. A name that isn't in the file does no harm, but
naming one of the four is refused.

**The times** are in a `time` column, if there is one. A cell, without the spaces around it, is a
real time if it's one of these three kinds:

| Kind | Examples | How they're compared |
|-|-|-|
| A clock time, from 0:00:00 to 23:59:59, or 24:00 for the midnight that ends the day | `09:00`, `9:00`, `09:00:00`, `24:00:00` | Round a 24-hour dial, so they may run through midnight |
| A date that exists, then one space or a `T`, then a clock time | `2027-01-06 09:00`, `2027-01-06T9:00:00` | As if the clocks never change |
| Such a date and time, then `Z` or an offset of under 24 hours | `2027-01-06T09:00Z`, `2027-01-06 09:00-05:00` | As instants, so they may cross a change of the clocks |

In each kind, the seconds may be followed by a point and one or more zeros, as in
`2027-01-06T09:00:00.000Z`. That's just another spelling.

If any row has a real time, every row needs one, of the same kind as the first row's, and exactly
`--minutes` after the one above. Spelling may vary within a kind. A file that breaks this gets no
plan and exit code 2, and the message names the first line at fault.

Times in any other form, such as `06/01/2027 09:00` or `2027-01-06T09:00:00.500Z`, aren't checked.
If no row has a real time, they only label the rows. Then a row that's missing, repeated or out of
order isn't noticed, and nor is the wrong `--minutes`.

If the first row's time is digits alone, the rows are numbered. A later label that isn't digits
alone, such as `Total` or an empty one, is refused with its line and exit code 2. The numbers may
come in any order, since periods start again each day. **Without real times or numbered rows, a total
isn't noticed,** and is traded as a price.

`--no-time-check` makes any times labels, so that neither real times nor numbered rows are checked.
It turns off no other check. Use it for local times on the days when the clocks change.

**The battery** is JSON, like [example/battery.json](example/battery.json), and needs every field
in this table.

| Field | Meaning | Range |
|-|-|-|
| `capacity_mwh` | The most that it can hold | 0 to 500,000, in steps of 0.001 |
| `start_charge_mwh` | What it holds at the start | 0 to the capacity, in steps of 0.001 |
| `final_charge_mwh` | Exactly what it must hold at the end | the same |
| `max_charge_mw` | The top power that it takes from the grid | 0 to 500,000, in steps of 0.001 |
| `max_discharge_mw` | The top power that it gives to the grid | the same |
| `charge_loss_percent` | The share of bought energy that isn't stored | 0 to 99.99, in steps of 0.01 |
| `discharge_loss_percent` | The share of energy taken out that isn't sold | the same |

## Wear and fees

The battery may have any of these fields too. A cost or fee that's left out is zero.

| Field | Meaning | Range |
|-|-|-|
| `wear_cost_per_mwh` | Paid on each MWh that's taken out, before the discharge loss | 0 to 1,000,000, in steps of 0.0001 |
| `high_charge_mwh` | The level above which the battery ages faster | 0 to the capacity, in steps of 0.001 |
| `high_charge_cost_per_mwh_hour` | Paid for each hour of every interval, even an idle one or the last, on each MWh by which its ending charge is above that level | 0 to 1,000,000, in steps of 0.0001 |
| `buy_fee_per_mwh` | Paid on each MWh that's bought at the meter | -1,000,000 to 1,000,000, in steps of 0.0001 |
| `sell_fee_per_mwh` | Paid on each MWh that's sold at the meter | the same |

The two high-charge fields go together. Anything outside these ranges and steps, even `null`, is
refused with the field's name. A negative fee is a credit.

For a tariff that varies, give the forecast a `buy_fee_per_mwh` or `sell_fee_per_mwh` column, or
both. They're found, read and rounded as `price` is, and add to the battery's fees. An empty or
malformed cell is refused with its column and line.

[example/battery_with_costs.json](example/battery_with_costs.json) is the battery above, with wear
of 50, a buying fee of 8, and a cost of 2 an hour on each MWh above 160. Its plan is gentler:

    tmp/main example/prices.csv example/battery_with_costs.json --minutes 60

```text
time      price  action       power_mw  charge_mwh      cash    fees     wear
09:00   42.0000  idle         0.000000   50.000000      0.00    0.00     0.00
10:00   44.0000  idle         0.000000   50.000000      0.00    0.00     0.00
11:00  -15.0000  charge      57.894737  105.000000    868.42  463.16     0.00
12:00  -30.0000  charge     100.000000  200.000000   3000.00  800.00    80.00
13:00  -12.5000  idle         0.000000  200.000000      0.00    0.00    80.00
14:00   20.0000  idle         0.000000  200.000000      0.00    0.00    80.00
15:00   95.0000  discharge   42.500000  155.263158   4037.50    0.00  2236.84
16:00  140.0000  discharge  100.000000   50.000000  14000.00    0.00  5263.16
17:00   60.0000  idle         0.000000   50.000000      0.00    0.00     0.00
18:00   38.0000  idle         0.000000   50.000000      0.00    0.00     0.00

Bought: 157.895 MWh
Sold: 142.500 MWh
Full cycles: 0.75
Cash: 21905.92
Fees: 1263.16
Wear: 7740.00
Expected profit: 12902.76
```

The `fees` and `wear` columns and the totals appear if any of those fields or columns is given, even
as zero. `cash` is the money at the forecast price alone. `fees` and `wear` are positive when you
pay, and `wear` includes both kinds. Bought and sold are at the meter. Full cycles are the energy
that's taken out, divided by the capacity, or 0.00 with no capacity. The profit is cash less fees
less wear. Costs never change whether the final charge can be reached, but reaching it may lose
money.

### The most that can be counted

Prices and costs that put over 1,000,000,000,000 at stake are refused with exit code 2, even if the
final charge is also out of reach. The stake is the sum of:

- the battery's largest move, in every interval, at that interval's rate
- its whole capacity, once, at the highest of those rates
- the cost of a high charge on its whole capacity, whatever the level, in every interval.

An interval's rate is the larger of two amounts: the price and buying fee on what it takes to store
a MWh, or the price and selling fee on what a stored MWh yields, plus its wear. Prices and fees all
count as positive here.

## Blocks

`--blocks` joins neighbouring intervals of the same action into one row, so that there are fewer
instructions to key in. Idle intervals join too, and a block may be a single interval or run through
midnight. [example/half_hourly_prices.csv](example/half_hourly_prices.csv) has 16 intervals:

    tmp/main example/half_hourly_prices.csv example/battery.json --minutes 30 --blocks

```text
time   minutes  action       power_mw  charge_mwh      cash
09:00      120  charge      78.947368  200.000000  -1894.74
11:00      120  idle         0.000000  200.000000      0.00
13:00       30  discharge   80.000000  157.894737   3800.00
13:30       90  discharge  100.000000    0.000000  19500.00
15:00       60  idle         0.000000    0.000000      0.00
16:00       60  charge      52.631579   50.000000  -2000.00

Expected profit: 19405.26
```

- `time` is that of the block's first interval, or that interval's number if there's no `time`
  column.
- `minutes` is the block's whole length, in place of `price`.
- `power_mw` is its average power at the meter, to hold for all of those minutes.
- `charge_mwh` is the charge at its end.
- `cash`, and any `fees` and `wear`, cover the whole block. Each is exact and rounded once.

The totals, the refusals and the exit codes are the same as without the option, and it works
together with `--no-time-check`.

**Two neighbouring blocks can have the same action.** Holding the printed powers has to give the
printed figures, [as closely as ever](#method-and-precision), and an average power doesn't always.
Above, the battery sells less at 13:00, while the price is lower. One block of 95 MW from 13:00 to
15:00 would earn 262.50 less than the plan says, so that run is cut where its power changes. A fee
that varies, or the cost of a high charge, can cut a run in the same way. The run from 09:00 isn't
cut, since it's all at one price, and neighbours with the same power always join.

## Method and precision

The search is dynamic programming over piecewise-linear profit curves (src/search.stet), in exact
integer arithmetic. The forecast's prices and fees are rounded to four places as they're read. After
that, nothing is rounded until it's printed: a charge to six places, MWh bought and sold to three,
and money and cycles to two. A tie goes to the even digit.

Power is printed to six places, or to as many more as it takes to follow the plan. Holding just the
printed powers from start to end gives every printed charge to within 0.000001 MWh, and each row's
cash, fees and wear, and every total, to within one in its last place. So a battery that's run that
way may pass empty or full, or miss the final charge, by up to 1 Wh.

Energy is counted in units of under 0.002 Wh, chosen so that every limit is a whole number of them.
So finer steps would earn nothing more: once each interval's direction is fixed, what's left is a
network flow problem, and that has a best answer in whole numbers.

A year of five-minute prices takes about 4 seconds and 55 MB for a four-hour battery, and 40 seconds
for a 100-hour one. The slow case is hundreds of negative prices in a row that change smoothly,
above all if they rise:

| Prices | Battery | Time | Memory |
|-|-|-|-|
| A week of one-minute prices, below zero for nine hours a day | four-hour | 10 s | 80 MB |
| A month of five-minute prices, all negative and falling | four-hour | 10 s | 30 MB |
| The same, but rising | four-hour | 95 s | 450 MB |
| A week of those that rise | 100-hour | 65 s | 830 MB |

With wear and fees, that year takes up to twice as long, and 75 MB. Credits that outweigh the losses
and wear act as negative prices do, and can bring on the slow case at any price. With a buying
credit of 30, the year takes about 20 seconds, and a week of smooth prices takes 4.

## What's proved, and what's tested

### Proved

These hold for every battery and forecast, with or without costs, in any run that doesn't stop on
one of the checks below.

**The plan.** The claims are on `make` in src/plan.stet and `best_moves` in src/search.stet, and
those that tie its units to MW, MWh, losses, fees and wear are in src/units.stet. The proofs compare
plans that move energy in whole units, of [under 0.002 Wh](#method-and-precision). That finer steps
earn no more is only tested.

- No interval both charges and discharges.
- Every power is within its limit, every charge is between empty and full, and the last is the final
  charge. That holds before and after rounding.
- No plan that keeps those limits earns more after wear and fees. Of those that earn the same, you
  get the one that the rule for ties in NOTES.md picks.
- The final charge is called unreachable only if no plan reaches it. If one does, you get a plan,
  unless the prices and costs are refused as too large to count. Costs change none of the limits.
- When no plan reaches the final charge, the search says so without working out any profit curve.
  How long that takes is only tested.
- Prices and costs are never too large to count if filling the battery at the highest gross price,
  once for each interval and once more, would cost at most 1,000,000,000,000. An interval's gross
  price adds up its price, both fees and both kinds of wear for a MWh, all taken as positive.
- With costs of zero, every move is worth just what it is with no costs.
- When the final charge is unreachable, the closest charge is the one that full power reaches, and
  no plan gets nearer. It's rounded toward the start by under 1 Wh, so it's never the final
  charge itself.
- Each power, charge, amount of money and total is the exact one, rounded to its last place. For
  money and totals, a tie goes to the even digit. There are totals just if a cost or a fee was
  given.
- Every interval is in exactly one row, in order, and no row mixes actions. Without `--blocks`, each
  has its own row.
- With `--blocks`, neighbours with the same action and exactly the same power share a row. When
  those with different powers join is only tested. A block's power is its intervals' average, its
  charge is their last, and its money is their sum, before any is rounded.
- `--blocks` changes no total, nor whether there's a plan.
- No row's wear is below zero, and an idle row has no cash or fees.
- If the final charge is the starting one, the profit is never below zero, unless holding that
  charge has a cost.
- Planning comes to an end, though the proof doesn't say how soon.

**Reading the files** (src/forecast.stet, src/battery.stet). The proof hands the whole file to
Stet's CSV reader, and starts from the rows that it finds. Recognising a column's name, and reading a
cell as a time, are only tested.

- In an accepted forecast, every column is read as the price, the time or a fee, unless its heading
  is empty or matches a name that was given to `--ignore-column`.
- No cell of an accepted forecast holds a line break, even in the header or an ignored column.
- Every row to the end of the file gives one interval, in order, with the price that's read from its
  `price` cell. If a cell can't be read, or the reader skipped a blank line above a row, there's no
  forecast. A price that fits in four places is read exactly.
- Each interval gets the fee in its own row of a fee column, read as a price is. If a cell can't be
  read, or there are two columns for the same fee, there's no forecast.
- Unless `--no-time-check` is given, a forecast in which any time is read as real is planned only if
  they all are, and each is of the same kind as the one above and exactly `--minutes` after it. With
  the option, no time is refused.
- Unless that option is given, a forecast whose first time is digits alone is planned only if they
  all are.
- The battery is just what its JSON says, and JSON that describes a valid battery is accepted.

**Printing** (src/report.stet, src/main.stet). The proof stops at the cells that it hands to Stet's
table layout.

- There's a row for each interval, or with `--blocks` for each block, in order. The cell under each
  heading is its time, price or minutes, action, power, charge, cash, fees or wear, digit for digit.
  Any totals follow under their own names, and the last line has the plan's profit.
- A run that succeeds prints that table and nothing else, for the two files, the minutes and the
  layout that it was given, and exits with 0.
- No plan is printed if a file is refused, which exits with 2, or if the final charge can't be
  reached, which exits with 1.
- If both files are accepted and there's a plan, it's printed, unless the write fails.

### Checked on every run

- Before a plan is printed, its powers are followed from start to end in exact arithmetic
  (src/follow.stet, src/follow_costs.stet). They have to give every charge, each row's cash, the
  profit, and any fees, wear and totals, to within one in the last place, and no charge or discharge
  may have a power of zero. It's proved that this check is right, and that only a plan that passes
  it is given. If it fails, the powers get another place. If 40 weren't enough, the program would
  stop. A block's power is followed through each of its intervals, at that interval's price and
  fees.
- An overflow would stop the program, and not give a wrong plan.

### Only tested

- That neither of those checks ever stops the program, on generated batteries and the most extreme
  ones, with blocks and without.
- That runs of one action are only cut when their average powers would miss a figure, and where
  they're cut (src/blocks.stet). A miss of exactly 0.01 may count as one.
- That finer steps of energy earn nothing more, by comparing with a separate search in floats, with
  costs and without.
- That the powers get no more places than they need, and that costs of zero give the same moves.
- Which cells count as numbers, and how a price with more than four places is rounded. Every short
  cell, and generated ones of up to 15 digits, are compared with a separate reader.
- Splitting the CSV into rows and cells, recognising the columns' names, and which headers are
  accepted.
- That each line below the header is one interval, with stray quotes anywhere in the file.
- Which unknown column is named, which of several faults comes first, and that `--ignore-column`
  can't name one of the four.
- That each interval gets its own row's time, or its number if there's no `time` column.
- That an empty last price is refused when `price` is the only column, on generated files.
- Which cells are real times, and what time each one is, by comparing with a separate reader.
- That times which line up get the same plan as with no check, and that a refusal names the first
  line at fault and what's wrong with it, on generated forecasts of each kind.
- That ignored columns make no difference, that no limit has a default, and that a cost that's
  `null`, out of range or without its partner is refused by name.
- Lining up the columns, by reading generated tables back.
- Exactly which prices and costs are too large to count.
- Reading the command line, and the wording of messages, with the numbers in them.
- The largest input. test/year.sh plans a whole year, and follows the printed powers to its end.
  It plans it again with times, and checks that a missing row is noticed. Then it plans it with
  every kind of cost, and follows the powers through each figure. test/year_in_blocks.sh does that
  for a year's blocks. test/out_of_reach.sh checks that a year with no plan is refused promptly.
