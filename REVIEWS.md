# Reviews

## 2027-01-06, at 7254c25

One small bug, which costs an extra row. No plan earned less than it could or broke a limit, no
figure was wrong, and nothing panicked.

### Bug: `--blocks` can cut a run whose average misses by exactly 0.01

Run with `--minutes 60 --blocks`. The forecast is a `price` column of 10.007, and then 10 six times.
The battery is:

    {"capacity_mwh": 20, "start_charge_mwh": 0, "final_charge_mwh": 20, "max_charge_mw": 3,
     "max_discharge_mw": 3, "charge_loss_percent": 0, "discharge_loss_percent": 0}

The right answer is one block: 420 minutes of charging at 2.857142857 MW, with cash of -200.01.
NOTES.md says that each run is one block if that table keeps rule 5, and this one does. Holding that
power stores 19.999999999 MWh and costs 200.019999989999, which is within 0.01.

The program prints two blocks, though their figures are right:

    time  minutes  action  power_mw  charge_mwh     cash
    1          60  charge  2.000000    2.000000   -20.01
    2         360  charge  3.000000   20.000000  -180.00

A first price of 10.0069 rightly gives one block, and 10.0071 rightly gives two.

### For the owner to decide

README.md or NOTES.md allows each of these, but they could hurt. The worst is first.

1. **A cost column with the wrong name is ignored without a warning.** Add a column of 50s to
   example/prices.csv, and use example/battery.json. Named `buy_fee_per_mwh`, it gives a profit of
   14232.76. Named `buy_fee` or `wear_cost_per_mwh`, it gives 27271.58, as if there were no cost. The
   right name is ignored too if a no-break space follows it. Rule 9 says that a cost is never
   dropped. Should such a column be refused, or the ignored columns be named?
2. **Some common times aren't checked, and nothing says so.** Rename that example's `time` to
   `timestamp` and delete its 12:00 row: it's planned, for 25179.47. Times like
   `2027-01-06T10:00:00.000Z` are planned even if the newest is first, so the plan sells before it
   buys. Should there be a warning?
3. **`--blocks` gives more rows than its ticket asks for.** That's the open question in NOTES.md.
   The example's 7 runs take 9 rows, and a noisy day of 288 prices took 160 rows for 149 runs.
4. **A credit can turn seconds into minutes.** Take example/battery.json at 50 MW each way, and
   prices on a daily sine wave from 10 to 90, to two places. A week of one-minute prices takes 3 s.
   With `"buy_fee_per_mwh": -30` it takes 341 s, one day of it takes 12 s, and a year of five-minute
   prices takes 171 s. Rule 4 accepts a slow search, but README.md shows nothing over 95 s.
5. **A forecast that's cut short inside its last price is planned.** Without the example's last two
   bytes, 38 is read as 3, and the profit is 29113.68. Only the missing line ending shows it, and
   CSV doesn't need one. Should there be a warning?

### What was tried

All of it was on the built program.

- 9,496 small random inputs, with many ties, negative prices, credits and every kind of cost, against
  a separate search in fractions. The profit, the choice among ties, whether the final charge can be
  reached, and where blocks are cut all agreed.
- 15,505 inputs at the extremes of size, loss, price and minutes, of which 9,129 got a plan. In both
  sets, holding the printed powers gave each row's figures and the profit, and `--blocks` changed no
  total, message or exit code.
- About 110 odd files and commands: spellings of numbers, byte order marks, line endings, quotes, a
  file twice over, control characters in labels, repeated JSON fields, leap days, offsets and 24:00.
- A link, a pipe, the plan fed back as a forecast, a full disk and a closed output.
- Years of noisy, flat, hourly and two-rate prices in blocks, some with costs or credits. Each took
  under 10 s. A year of rising prices for a 10,000-hour battery was stopped after 150 s.
