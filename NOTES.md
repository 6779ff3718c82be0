# Notes

## Rules that must always hold

1. No interval both charges and discharges, however negative its price, and whatever the credits.
2. The battery is never asked for more than it can do. Its charge stays between empty and its
   capacity, and its power at the grid meter stays within the top power for that direction.
3. The plan ends at exactly the final charge, even when that loses money or it would pay to end
   fuller. If no plan can, I get none, and I'm told so about as fast as the files can be read. I'm
   never told so when one can, and costs never change whether one can.
4. No plan within the limits leaves me more, after wear and fees, than the one I'm given. So it
   passes up any price gap that's too small to cover the losses and costs, and costs of zero give
   the same moves as no costs. The search is exact, even where that's slow.
5. The printed figures are what I'd get by following the printed plan, with every loss and cost. If
   I hold just the printed powers from start to end, each for all of its row's minutes, each printed
   charge is right to within 0.000001 MWh (1 Wh). Each row's cash, fees and wear, every total and
   the profit are right to within one in their last printed place. That's close enough, even if it
   passes empty or full, or misses the final charge, by that much. No row tells me to charge or
   discharge at a power of zero.
6. Nothing that I gave is dropped or guessed. A price, a limit or a cost that's malformed is
   reported, and so is a price or a limit that's missing, wherever it is in the file. In an accepted
   forecast, each line below the header is exactly one interval, apart from blank lines at the end.
   No column with a heading is ignored unless I named it, and ignoring one gives the plan that I'd
   get without it.
7. Unless I turn the check off, a forecast with real times is planned only if each row is exactly
   one interval after the row above. The check never changes the plan for a forecast that it
   accepts, and the times are printed as I wrote them.
8. With `--blocks`, every interval is in exactly one block, in order, and no block mixes actions.
   The option never changes a total, or whether I get a plan.

## Other rules

### The plan

- Of the plans that earn the most after costs, the first interval where two differ picks between
  them. It gets the smaller change in stored energy, which may not be the lower power. If a charge
  and a discharge change it by the same amount, it gets the discharge. So the battery rests on a gap
  that exactly covers the losses and costs, and waits as long as it can when nothing is lost by it.
- With `--blocks`, each run of neighbours with the same action is one block, if that table keeps
  rule 5. If it doesn't, the runs whose average power would change their cash, fees or wear at all
  are cut where their power changes. From the earliest, each block is the longest that changes none.
  An average that misses by exactly 0.01 may be cut too.
- Every power in a plan has the same number of places: the fewest, from six up, that keep rule 5.
  That may be another number with `--blocks` than without it.
- Every row is padded to the longest time that's printed.

### The forecast

- A forecast is read from the top, and only the first fault that's found is reported. In the header,
  a missing `price` or a repeat comes first, then a line break, and then an unknown column.
- In one row, a line break comes first, then the wrong number of cells, a bad price, a bad buying
  fee, a bad selling fee and a bad time. A row under a blank line is refused for the wrong number of
  cells if it has that fault, and otherwise for the blank line, whatever else is wrong with it.
- A label among numbered rows is at fault as soon as it's read. Any other label, or a number, is only
  found to be at fault once a real time is read, and then the first row's line is named. Digits are
  0 to 9, with no sign or point.
- A forecast with no prices is refused.
- A line of just spaces isn't blank, and is refused as a bad row even at the end. An ignored column
  still counts as a column for blank lines at the end.
- A line break in a cell is an LF or a CR, even at the cell's edge.
- A heading of just spaces is empty, and only A to Z match in either case. Wear is only read from
  the battery, so a column with a wear field's name is an unknown one.
- Naming one of the four columns in `--ignore-column` is a mistake in the command, so it's reported
  before either file is read.
- A price with more than four places is read as a float before it's rounded, so only its first 15
  digits are sure to count.
- A fee in a column may be as large as a price. Only the battery's fees stop at 1,000,000.
- A real time's hour may have one digit, even after a date, but an offset's needs two. `T` and `Z`
  have to be capitals, and years run from 0000 to 9999.
- An interval of a day or more goes round the dial too, so with `--minutes 1440`, 09:00 follows
  09:00.

### The battery

- An unknown field is refused.
- A number with too many decimal places is refused, not rounded. One that's in quotes, as `"25"`, is
  read as that number.
- A starting or final charge above the capacity is a mistake in the file, and exits with 2.
