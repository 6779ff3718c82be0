# Storage Dispatch Optimizer

This program is for the owner of a grid battery, who buys electricity when it's cheap and sells it
when it's dear. You give it a forecast of prices and a description of your battery. It tells you when
to charge, when to discharge and when to rest, so as to make the most profit within the battery's
limits.

## Making a plan

You need two files. The forecast is a CSV file with one row for each interval, earliest first. Each
price is money per MWh, and a negative one means that you're paid to consume. This is
[example/prices.csv](example/prices.csv):

```csv
time,price
09:00,42
10:00,44
11:00,-15
12:00,-30
13:00,-12.5
14:00,20
15:00,95
16:00,140
17:00,60
18:00,38
```

The battery is a JSON file. This one, [example/battery.json](example/battery.json), holds up to
200 MWh, starts with 50 and has to end with 50. It trades at up to 100 MW, and loses 5% each way.

```json
{
  "capacity_mwh": 200,
  "start_charge_mwh": 50,
  "final_charge_mwh": 50,
  "max_charge_mw": 100,
  "max_discharge_mw": 100,
  "charge_loss_percent": 5,
  "discharge_loss_percent": 5
}
```

The losses are percentages, so **a loss of 0.05 is 0.05%, and not 5%.**

Build the program, and run it on the two files. `--minutes` is the length of every interval.

    stet build
    tmp/main example/prices.csv example/battery.json --minutes 60

```text
time      price  action       power_mw  charge_mwh      cash
09:00   42.0000  idle         0.000000   50.000000      0.00
10:00   44.0000  discharge   47.500000    0.000000   2090.00
11:00  -15.0000  charge     100.000000   95.000000   1500.00
12:00  -30.0000  charge     100.000000  190.000000   3000.00
13:00  -12.5000  charge      10.526316  200.000000    131.58
14:00   20.0000  idle         0.000000  200.000000      0.00
15:00   95.0000  discharge   90.000000  105.263158   8550.00
16:00  140.0000  discharge  100.000000    0.000000  14000.00
17:00   60.0000  idle         0.000000    0.000000      0.00
18:00   38.0000  charge      52.631579   50.000000  -2000.00

Expected profit: 27271.58
```

Each row gives the power to hold for the whole interval, the charge at its end, and the money made
or spent. Power is measured at the grid meter. So charging at 100 MW for an hour buys 100 MWh and
stores less, and discharging at 100 MW sells 100 MWh and gives up more.

If the final charge can't be reached, you get no plan, and a message says how close the battery can
get.

## Counting wear and fees

The planner can count wear and grid fees, and plan for the profit that's left.
[example/battery_with_costs.json](example/battery_with_costs.json) is the battery above, with wear
of 50, a buying fee of 8, and a cost of 2 an hour on each MWh above 160. Its plan is gentler:

    tmp/main example/prices.csv example/battery_with_costs.json --minutes 60

```text
time      price  action       power_mw  charge_mwh      cash    fees     wear
09:00   42.0000  idle         0.000000   50.000000      0.00    0.00     0.00
10:00   44.0000  idle         0.000000   50.000000      0.00    0.00     0.00
11:00  -15.0000  charge      57.894737  105.000000    868.42  463.16     0.00
12:00  -30.0000  charge     100.000000  200.000000   3000.00  800.00    80.00
13:00  -12.5000  idle         0.000000  200.000000      0.00    0.00    80.00
14:00   20.0000  idle         0.000000  200.000000      0.00    0.00    80.00
15:00   95.0000  discharge   42.500000  155.263158   4037.50    0.00  2236.84
16:00  140.0000  discharge  100.000000   50.000000  14000.00    0.00  5263.16
17:00   60.0000  idle         0.000000   50.000000      0.00    0.00     0.00
18:00   38.0000  idle         0.000000   50.000000      0.00    0.00     0.00

Bought: 157.895 MWh
Sold: 142.500 MWh
Full cycles: 0.75
Cash: 21905.92
Fees: 1263.16
Wear: 7740.00
Expected profit: 12902.76
```

The last two columns and the totals appear if you give any [cost or fee](#costs-and-fees), even as
zero. `cash` is the money at the forecast price alone. `fees` and `wear` are positive when you pay,
and `wear` includes the cost of a high charge. Bought and sold are at the meter. Full cycles are the
energy that's taken out, divided by the capacity, or 0.00 with no capacity. The profit is cash less
fees less wear.

## Printing the plan in blocks

`--blocks` joins neighbouring intervals of the same action into one row, so that there are fewer
instructions to key in. It changes no total, refusal or exit code. This forecast has 16 intervals:

    tmp/main example/half_hourly_prices.csv example/battery.json --minutes 30 --blocks

```text
time   minutes  action       power_mw  charge_mwh      cash
09:00      120  charge      78.947368  200.000000  -1894.74
11:00      120  idle         0.000000  200.000000      0.00
13:00       30  discharge   80.000000  157.894737   3800.00
13:30       90  discharge  100.000000    0.000000  19500.00
15:00       60  idle         0.000000    0.000000      0.00
16:00       60  charge      52.631579   50.000000  -2000.00

Expected profit: 19405.26
```

Each row has the time of its first interval, its whole length, the average power to hold for all of
those minutes, the charge at its end, and all of its money. A block may be a single interval, or run
through midnight.

Two neighbouring blocks can have the same action. Above, one block of 95 MW from 13:00 to 15:00 would
earn 262.50 less than the plan says, so that run is cut where its power changes. A fee that varies,
or the cost of a high charge, can cut a run too. Neighbours with the same power always join.

## The finer rules

[NOTES.md](NOTES.md) has the rules for ties, the order of faults, and other rare cases.

### Exit codes

The exit code is 0 for a plan, 1 if the final charge can't be reached, 2 if the command or a file is
refused, and 3 if the plan couldn't be written. A mistake in a file is reported before a final charge
that's out of reach. A closed pipe, as after `| head`, ends the program quietly with 141.

### The battery

The battery needs every one of these fields.

| Field | Meaning | Range |
|-|-|-|
| `capacity_mwh` | The most that it can hold | 0 to 500,000, in steps of 0.001 |
| `start_charge_mwh` | What it holds at the start | 0 to the capacity, in steps of 0.001 |
| `final_charge_mwh` | Exactly what it must hold at the end | the same |
| `max_charge_mw` | The top power that it takes from the grid | 0 to 500,000, in steps of 0.001 |
| `max_discharge_mw` | The top power that it gives to the grid | the same |
| `charge_loss_percent` | The percentage of bought energy that isn't stored | 0 to 99.99, in steps of 0.01 |
| `discharge_loss_percent` | The percentage of energy taken out that isn't sold | the same |

### Costs and fees

The battery may have any of these fields too. One that's left out is zero, and a negative fee is a
credit.

| Field | Meaning | Range |
|-|-|-|
| `wear_cost_per_mwh` | Paid on each MWh that's taken out, before the discharge loss | 0 to 1,000,000, in steps of 0.0001 |
| `high_charge_mwh` | The level above which the battery ages faster | 0 to the capacity, in steps of 0.001 |
| `high_charge_cost_per_mwh_hour` | Paid for each hour of every interval, even an idle one or the last, on each MWh by which its ending charge is above that level | 0 to 1,000,000, in steps of 0.0001 |
| `buy_fee_per_mwh` | Paid on each MWh that's bought at the meter | -1,000,000 to 1,000,000, in steps of 0.0001 |
| `sell_fee_per_mwh` | Paid on each MWh that's sold at the meter | the same |

The two high-charge fields go together. Anything outside these ranges and steps, even `null`, is
refused with the field's name.

For a tariff that varies, give the forecast a `buy_fee_per_mwh` or `sell_fee_per_mwh` column, or
both. They're read as `price` is, and add to the battery's fees.

### The forecast's columns and rows

The forecast is in UTF-8, and starts with a header. It needs a `price` column, and may have `time`
and the two fees, each just once. A heading may be in any case, and have spaces around it. A column
with an empty heading is ignored. Any other column is refused, since it may be a misnamed cost or
time, and the message names the first one.

`--ignore-column NAME` leaves out every column of that name, matched in the same way. Give it once
for each name, as in `--ignore-column note --ignore-column "wind speed"`. A name that isn't in the
file does no harm, but naming one of the four known columns is refused.

An empty or malformed price or fee is refused with its line. So is any cell that holds a line break,
even in the header or an ignored column, since a stray quote such as a ditto mark can join rows. The
message names the line where that row starts.

A blank line between the header and the last price is refused. Blank lines after it are ignored,
unless `price` is the only column, where one may be a missing price and is refused. The last row
needs no line ending, so **a forecast that's cut short inside its last price isn't noticed.** If 38
is cut to 3, the plan is made for a price of 3.

### The forecast's times

Without a `time` column, the rows are numbered from 1. A time, without the spaces around it, is a
real time if it's one of these three kinds:

| Kind | Examples | How they're compared |
|-|-|-|
| A clock time, from 0:00:00 to 23:59:59, or 24:00 for the midnight that ends the day | `09:00`, `9:00`, `09:00:00`, `24:00:00` | Round a 24-hour dial, so they may run through midnight |
| A date that exists, then one space or a `T`, then a clock time | `2027-01-06 09:00`, `2027-01-06T9:00:00` | As if the clocks never change |
| Such a date and time, then `Z` or an offset of under 24 hours | `2027-01-06T09:00Z`, `2027-01-06 09:00-05:00` | As instants, so they may cross a change of the clocks |

The seconds may be followed by a point and zeros, as in `2027-01-06T09:00:00.000Z`.

If any row has a real time, every row needs one, of the same kind as the first row's, and exactly
`--minutes` after the one above. Spelling may vary within a kind. If the first row's time is digits
alone, every row's has to be, though the numbers may come in any order. A forecast that breaks either
rule is refused, and the message names the first line at fault.

Times in any other form, such as `06/01/2027 09:00` or `2027-01-06T09:00:00.500Z`, only label the
rows. Then a row that's missing, repeated or out of order isn't noticed, and nor is the wrong
`--minutes`. **Without real times or numbered rows, a spreadsheet's total is traded as a price.**

`--no-time-check` makes any times labels, and turns off no other check. Use it for local times on the
days when the clocks change.

### The most that can be counted

Prices and costs that put over 1,000,000,000,000 at stake are refused with exit code 2, even if the
final charge is also out of reach. The stake is the sum of:

- the battery's largest move, in every interval, at that interval's rate
- its whole capacity, once, at the highest of those rates
- the cost of a high charge on its whole capacity, whatever the level, in every interval.

An interval's rate is the larger of two amounts: the price and buying fee on what it takes to store
a MWh, or the price and selling fee on what a stored MWh yields, plus its wear. Prices and fees all
count as positive here.

### Method and precision

The search is dynamic programming over piecewise-linear profit curves (src/search.stet), in exact
integer arithmetic. It counts energy in units of under 0.002 Wh, chosen so that every limit is a whole
number of them. Finer steps would earn nothing more: once each interval's direction is fixed, what's
left is a network flow problem, which has a best answer in whole numbers.

The forecast's prices and fees are rounded to four places as they're read. After that, each figure is
rounded once, when it's printed: a charge to six places, MWh bought and sold to three, and money and
cycles to two. A tie goes to the even digit. So a total or the profit can differ a little from the
printed figures that make it up.

Power is printed to six places, or to as many more as it takes to follow the plan. Holding just the
printed powers gives every other figure to within one in its last place. So a battery that's run that
way may pass empty or full, or miss the final charge, by up to 1 Wh.

### Speed

A year of five-minute prices takes about 4 seconds and 55 MB for a four-hour battery, and 40 seconds
for a 100-hour one. With wear and fees, it takes up to twice as long, and 75 MB. The slow case is
hundreds of negative prices in a row that change smoothly, above all if they rise:

| Prices | Battery | Time | Memory |
|-|-|-|-|
| A week of one-minute prices, below zero for nine hours a day | four-hour | 10 s | 80 MB |
| A month of five-minute prices, all negative and falling | four-hour | 10 s | 30 MB |
| The same, but rising | four-hour | 95 s | 450 MB |
| A week of those that rise | 100-hour | 65 s | 830 MB |

**Credits can make the search take minutes,** since those that outweigh the losses and wear act as
negative prices do. A buying credit of 30 took a week of smooth one-minute prices from 3 seconds to
nearly 6 minutes. **With the cost of a high charge as well, it can be slow even at a flat price.**
Adding that cost to a credit of 10 took a flat month of five-minute prices from under a second to 83.

## What's proved, and what's only tested

The proofs hold for every battery and forecast, in any run that doesn't stop itself. An overflow, or
a plan that can't be followed with powers of 40 places, would stop the program and give no plan. That
neither ever happens is only tested, on generated batteries and the most extreme ones.

**The plan** is proved to keep every limit, to end at the final charge, and never to charge and
discharge at once. No other plan in the search's units of energy earns more after wear and fees, and
ties follow the rule in NOTES.md. That finer steps earn no more is only tested, against a separate
search. So is the rule that costs of zero give the same moves as no costs.

**A final charge** is proved to be called out of reach only if no plan reaches it, and the closest
charge is then right to within 1 Wh. Otherwise there's a plan, unless the stake is too large to count.
Exactly where that limit lies is only tested.

**The figures** are proved to be the exact ones, rounded to their last place. That holding the printed
powers gives those figures is checked on every run, by a check that's proved right. That the powers
get no more places than they need is only tested.

**Blocks** are proved to hold every interval once and in order, never to mix actions or part
neighbours of exactly the same power, and to change neither a total nor whether there's a plan. When
neighbours with different powers join is only tested.

**An accepted forecast** is proved to give one interval for each row that Stet's CSV reader finds, in
order, with that row's price and fees. No cell holds a line break, no row follows a blank line, and no
column with a heading is passed over unless you named it. Unless the check is off, real times line up
and numbered rows stay numbered. Splitting the file into cells, matching headings, and reading a cell
as a number or a real time are only tested. So are accepting every good forecast, refusing a blank
last line, and which fault is reported first.

**The battery** is proved to be just what its JSON says, and a valid one is accepted. That no limit
has a default, and that a bad field is refused by name, are only tested.

**The output** is proved to have the plan's figures digit for digit, for the files and options that
were read, as far as the cells that go to Stet's table layout. A refused file or an unreachable final
charge is proved to print no plan, and to get its exit code. Lining up the columns, reading the
command line and the wording of messages are only tested.

**Planning** is proved to come to an end, but how soon is only tested. The scripts in test/ plan and
follow a whole year, with costs and in blocks too, and check that a year with no plan is refused
promptly.

To run all the proofs and tests:

    stet prove --thorough
    stet test --thorough --scripts
