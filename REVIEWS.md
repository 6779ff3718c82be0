# Reviews

## 2027-01-06, at 7254c25

One small bug, which costs an extra row. No plan earned less than it could or broke a limit, no
figure was wrong, and nothing panicked.

### Bug: `--blocks` can cut a run whose average misses by exactly 0.01

Run with `--minutes 60 --blocks`. The forecast is a `price` column of 10.007, and then 10 six times.
The battery is:

    {"capacity_mwh": 20, "start_charge_mwh": 0, "final_charge_mwh": 20, "max_charge_mw": 3,
     "max_discharge_mw": 3, "charge_loss_percent": 0, "discharge_loss_percent": 0}

The right answer is one block: 420 minutes of charging at 2.857142857 MW, with cash of -200.01.
NOTES.md says that each run is one block if that table keeps rule 5, and this one does. Holding that
power stores 19.999999999 MWh and costs 200.019999989999, which is within 0.01.

The program prints two blocks, though their figures are right:

    time  minutes  action  power_mw  charge_mwh     cash
    1          60  charge  2.000000    2.000000   -20.01
    2         360  charge  3.000000   20.000000  -180.00

A first price of 10.0069 rightly gives one block, and 10.0071 rightly gives two.

### For the owner to decide

README.md or NOTES.md allows each of these, but they could hurt. The worst is first.

1. **A cost column with the wrong name is ignored without a warning.** Add a column of 50s to
   example/prices.csv, and use example/battery.json. Named `buy_fee_per_mwh`, it gives a profit of
   14232.76. Named `buy_fee` or `wear_cost_per_mwh`, it gives 27271.58, as if there were no cost. The
   right name is ignored too if a no-break space follows it. Rule 9 says that a cost is never
   dropped. Should such a column be refused, or the ignored columns be named?
2. **Some common times aren't checked, and nothing says so.** Rename that example's `time` to
   `timestamp` and delete its 12:00 row: it's planned, for 25179.47. Times like
   `2027-01-06T10:00:00.000Z` are planned even if the newest is first, so the plan sells before it
   buys. Should there be a warning?
3. **`--blocks` gives more rows than its ticket asks for.** That's the open question in NOTES.md.
   The example's 7 runs take 9 rows, and a noisy day of 288 prices took 160 rows for 149 runs.
4. **A credit can turn seconds into minutes.** Take example/battery.json at 50 MW each way, and
   prices on a daily sine wave from 10 to 90, to two places. A week of one-minute prices takes 3 s.
   With `"buy_fee_per_mwh": -30` it takes 341 s, one day of it takes 12 s, and a year of five-minute
   prices takes 171 s. Rule 4 accepts a slow search, but README.md shows nothing over 95 s.
5. **A forecast that's cut short inside its last price is planned.** Without the example's last two
   bytes, 38 is read as 3, and the profit is 29113.68. Only the missing line ending shows it, and
   CSV doesn't need one. Should there be a warning?

### What was tried

All of it was on the built program.

- 9,496 small random inputs, with many ties, negative prices, credits and every kind of cost, against
  a separate search in fractions. The profit, the choice among ties, whether the final charge can be
  reached, and where blocks are cut all agreed.
- 15,505 inputs at the extremes of size, loss, price and minutes, of which 9,129 got a plan. In both
  sets, holding the printed powers gave each row's figures and the profit, and `--blocks` changed no
  total, message or exit code.
- About 110 odd files and commands: spellings of numbers, byte order marks, line endings, quotes, a
  file twice over, control characters in labels, repeated JSON fields, leap days, offsets and 24:00.
- A link, a pipe, the plan fed back as a forecast, a full disk and a closed output.
- Years of noisy, flat, hourly and two-rate prices in blocks, some with costs or credits. Each took
  under 10 s. A year of rising prices for a 10,000-hour battery was stopped after 150 s.

## 2027-01-06, a second look, at e25d60b

One small bug, which costs only time. I found no wrong plan, wrong figure or panic. The code hasn't
changed since the review above, so its findings are still open.

### Bug: it can take minutes to say that the final charge can't be reached

Run with `--minutes 5`. The forecast is a `price` column for 90 days, which is 25,920 rows. Row `i`,
counted from 0, has the price `(i * 7919 % 10007) / 100`. The battery is a 200 MWh one whose charges
were typed in kWh by mistake:

    {"capacity_mwh": 200000, "start_charge_mwh": 50000, "final_charge_mwh": 200000,
     "max_charge_mw": 50, "max_discharge_mw": 50, "charge_loss_percent": 5,
     "discharge_loss_percent": 5}

The right answer is a refusal at once. Whatever the prices, full power only reaches
50,000 + 2,160 × 47.5 = 152,600 MWh. Rule 4 accepts a slow search for the best plan, but here there's
no plan to choose.

The program gives the right message and exit code, but after 94 s of silence. With every price at
50, the same refusal takes 0.01 s. A year of noisy prices, for example/battery.json at 0.01 MW each
way and a final charge of 200, was stopped after 280 s. The wait is shorter at ordinary sizes: a
100-hour battery that can't fill in four days of one-minute prices took 7 s.

### For the owner to decide

Each of these follows the documented file layout, but gives a plan that could hurt, with no warning.
The worst is first. The first three change example/prices.csv or example/battery.json, whose profit
is 27271.58.

1. **A spreadsheet's total is traded as a price.** Change the times to 1 to 10, and add a last row of
   `Total,381.5`. The plan sells 100 MW in that row and promises 59815.48. The last real hour ends at
   155.263158 MWh, and not at 50. Should a word among numbered rows be refused?
2. **Ditto marks in an ignored column swallow a price.** Add a `note` column that's empty, but for a
   lone `"` at 17:00 and another at 18:00. CSV reads them as one quoted cell, so 18:00 is lost, and
   the profit is 26113.68. Real times catch that in the middle of a file, but not at its end. With no
   `time` column, marks beside 95 and 140 lose the day's peak, for 19621.58. Rule 6 says that a price
   is never skipped. Should a cell with a line break be refused?
3. **A loss written as a fraction is taken as a percentage.** With both losses as 0.05 for 5%, the
   plan buys at 42 to sell at 44, and sells energy that the real battery wouldn't hold. It promises
   28387.65. Should a loss between 0 and 1 get a warning?
4. **Dates in their own column aren't checked.** With `date,time,price`, a file that has 7 January
   above 6 January passes the time check, since its clock times go round the dial. The plan buys on
   the 7th to sell on the 6th, and prints no dates that would show it. Should `date` be read too?

A fifth is about speed. **The cost of a high charge can bring on the slow case at a flat price**,
which README.md doesn't mention. Take example/battery.json at 50 MW each way, with
`"buy_fee_per_mwh": -10`, and 30 days of five-minute prices that are all 50. That takes 0.3 s. With a
cost of 0.01 on the charge above a level of 0, it takes 83 s.

### What was tried

All of it was on the built program. Apart from the bug's 94 s and 0.01 s, times were taken with up to
four runs at once, on four cores.

- Both sides of the most that can be counted, for 4,883 random batteries, against README.md's formula
  in fractions. Each was refused just over the limit, and not just under it, where `--blocks` changed
  no total or message. All 1,744 that couldn't reach the final charge named the right closest one.
- 300 forecasts of up to 200 prices, changing one thing at a time: fees moved between the battery and
  the columns, prices given as fees, intervals halved, power doubled for half the minutes, and the
  prices twice over. The profits compared as they should.
- 3,000 files with shuffled columns, notes of several lines, a forecast inside a note, and mixed
  offsets around leap days and new years. Each planted fault was reported at its own line.
- About 100 odd files and commands: huge exponents, 400-digit numbers, other separators and encodings,
  wide labels, odd file names and repeated options. Of two `--minutes`, the last counts.
- The battery's file cut short at every byte, and a forecast overwritten during a run.
- 600 days or weeks of mostly negative, flat or smooth prices, many with credits or a cost of high
  charge. Each took under 4 s. For a four-hour battery, 20 years of hourly prices took 1 s, and a year
  of one-minute prices took 122 s.
