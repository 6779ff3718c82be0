// Mistakes in the files, and which of a forecast's columns and rows are read.
import json
import server/scenarios { CommandResult, run_command, write_file }
import ../forecast { Column }
import ../main { example_prices, with_tool }
import ./inputs { BatteryFile, example_battery, lossless, lossy, run_on }
import ./refusals { line_break, refused, unknown_column }

// The example's prices, with one more column that has the same cell in every row.
fn example_with_column(heading: Str, cell: Str) -> Text {
  rows = example_prices.lines()[1..].map(row => "{row},{cell}\n")
  "time,price,{heading}\n{rows.join("")}"
}

test "a mistake in a file is reported with the file's name" with scenarios {
  with_tool(() => {
    expect run_command("x example/battery.json -m 60") == refused(2, "x: no such file or folder")
    expect run_command("example/prices.csv y -m 60") == refused(2, "y: no such file or folder")

    overfull = BatteryFile { ..example_battery, capacity_mwh: 20 }
    expect run_on(overfull, example_prices)
      == refused(2, "battery.json: start_charge_mwh is above capacity_mwh")

    // A mistake in the forecast comes before one in the battery.
    expect run_on(overfull, "price\n1\nn/a\n")
      == refused(2, "prices.csv: line 3: the price is too large or isn't a number, such as -12.5")

    expect run_on(overfull, "price\n1\n\n3\n")
      == refused(2, "prices.csv: there's a blank line above line 4, so a price may be missing")

    expect run_on(overfull, "price,Price\n1,2\n")
      == refused(2, "prices.csv: the header has more than one column named price")
  })
}

test "prices that are too large to count are refused" with scenarios {
  with_tool(() => {
    expect run_on(example_battery, "price\n1e12\n") == refused(
      2,
      "over 1,000,000,000,000 is at stake, which is too much to count exactly: "
        + "give the prices in a larger unit, such as thousands",
    )
  })
}

test "an empty last price is refused" with scenarios {
  with_tool(() => {
    expect run_on(
      example_battery,
      "price\n10\n50\n\n",
      "--minutes 60{each("", " --no-time-check")}",
    )
      == refused(
        2,
        "prices.csv: there's a blank line after the last price, so a price may be missing",
      )
  })
}

test "a cost or a time under another heading is refused, and not dropped" with scenarios {
  heading = each("buy_fee", "wear_cost_per_mwh")
  with_tool(() => {
    expect run_on(example_battery, example_with_column("buy_fee_per_mwh", "50")).stdout
      .ends_with(" 14232.76\n")
    expect run_on(example_battery, example_with_column(heading, "50")) == unknown_column(heading)
    expect run_on(example_battery, example_prices.replace("time", "timestamp"))
      == unknown_column("timestamp")
  })
}

test "--ignore-column leaves out every column of each name, and no other" with scenarios {
  expected = """
    time    price  action      power_mw  charge_mwh    cash
    47    10.0000  charge     10.000000    5.000000  -50.00
    48    50.0000  discharge  10.000000    0.000000  250.00
    1     30.0000  idle        0.000000    0.000000    0.00

    Expected profit: 200.00

    """

  prices = """
    time,Region,price,note,NOTE,
    47,north,10,"calm, cold",a,
    48,north,50,,b,
    1,north,30,,c,
    """

  options = "--ignore-column region --ignore-column Note --ignore-column wind"
  with_wear = "time,price,note,wear_cost_per_mwh\n09:00,10,a,50\n10:00,50,b,50\n"
  with_tool(() => {
    expect run_on(lossless, prices, "--minutes 30 {options}") == CommandResult { stdout: expected }
    expect run_on(lossless, with_wear, "--minutes 60 --ignore-column note")
      == unknown_column("wear_cost_per_mwh")
  })
}

test "--ignore-column can't name a column that the planner reads" with scenarios {
  name = each("price", "time", "buy_fee_per_mwh", "sell_fee_per_mwh", "' Time '")
  with_tool(() => {
    expect run_on(
      example_battery,
      "price,buy_fee_per_mwh\n10,50\n50,50\n",
      "-m 60 --ignore-column {name}",
    )
      == refused(
        2,
        "--ignore-column: can't be price, time, buy_fee_per_mwh or sell_fee_per_mwh (see --help)",
      )
  })
}

// The message of a `where` is fixed text, so this keeps its list up with Column.
test "the refusal of --ignore-column lists every column that the planner reads" with scenarios {
  name = each(Column.all).name
  with_tool(() => {
    expect run_on(lossless, example_prices, "-m 60 --ignore-column {name}").stderr.contains(name)
  })
}

test "two ditto marks don't swallow a price" with scenarios {
  dittoed = example_with_column("note", "").replace("60,", `60,"`).replace("38,", `38,"`)
  short = "time,price,note\n09:00,10,calm\n10:00,50,\"\n11:00,90,\"\n"
  options = "--minutes 60 --ignore-column note{each("", " --no-time-check")}"
  with_tool(() => {
    expect run_on(example_battery, dittoed, options) == line_break(10)
    expect run_on(example_battery, short, options) == line_break(3)
  })
}

test "a time can't add a row to the plan" with scenarios {
  with_tool(() => {
    expect run_on(example_battery, "time,price\n\"a\nb\",1\n") == line_break(2)
    expect run_on(example_battery, "time,price\na\u{b}b,1\n").stdout
      .lines()[1]
      .starts_with("a\u{fffd}b ")
  })
}

test "a price's extra places round to even, and a cost may be in quotes" with scenarios {
  expected = """
    time     price  action      power_mw  charge_mwh     cash  fees  wear
    night  10.0000  charge     10.000000    8.000000  -100.00  0.00  0.00
    peak   50.0002  discharge   8.000000    0.000000   400.00  0.00  0.00

    Bought: 10.000 MWh
    Sold: 8.000 MWh
    Full cycles: 0.80
    Cash: 300.00
    Fees: 0.00
    Wear: 0.00
    Expected profit: 300.00

    """

  with_tool(() => {
    write_file("prices.csv", "time,price\r\nnight,10.00005\r\npeak,50.00015\r\n")
    write_file("battery.json", json.encode(lossy).replace("}", `, "wear_cost_per_mwh": "0"}`))
    expect run_command("prices.csv battery.json --minutes 60") == CommandResult { stdout: expected }
  })
}

test "a blank line is reported before a line break in the row under it" with scenarios {
  prices = "price,note\n10,a\n\n50,\"b\nc\"\n"
  with_tool(() => {
    expect run_on(lossless, prices, "--minutes 60 --ignore-column note")
      == refused(2, "prices.csv: there's a blank line above line 4, so a price may be missing")
  })
}
