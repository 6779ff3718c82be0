// Wear, the cost of a high charge, fees and credits.
import server/scenarios { CommandResult }
import ../main { with_tool }
import ./inputs { BatteryFile, lossy, run_on }
import ./refusals { refused }

test "wear makes the battery pass up a small gap, and the table shows the costs" with scenarios {
  battery = BatteryFile {
    capacity_mwh: 100,
    max_charge_mw: 100,
    max_discharge_mw: 100,
    charge_loss_percent: 10,
    discharge_loss_percent: 10,
    wear_cost_per_mwh: 25,
  }

  expected = """
    time      price  action       power_mw  charge_mwh      cash  fees     wear
    09:00   20.0000  charge      11.111111   10.000000   -222.22  0.00     0.00
    10:00   50.0000  idle         0.000000   10.000000      0.00  0.00     0.00
    11:00   20.0000  charge     100.000000  100.000000  -2000.00  0.00     0.00
    12:00  120.0000  discharge   90.000000    0.000000  10800.00  0.00  2500.00

    Bought: 111.111 MWh
    Sold: 90.000 MWh
    Full cycles: 1.00
    Cash: 8577.78
    Fees: 0.00
    Wear: 2500.00
    Expected profit: 6077.78

    """

  prices = "time,price\n09:00,20\n10:00,50\n11:00,20\n12:00,120\n"
  with_tool(() => {
    expect run_on(battery, prices) == CommandResult { stdout: expected }
  })
}

test "the battery rests on a gap that exactly covers the losses and costs" with scenarios {
  battery = BatteryFile {
    capacity_mwh: 80,
    max_charge_mw: 100,
    max_discharge_mw: 100,
    charge_loss_percent: 20,
    wear_cost_per_mwh: 20,
    buy_fee_per_mwh: 4,
    sell_fee_per_mwh: 5,
  }

  expected = """
    time    price  action  power_mw  charge_mwh  cash  fees  wear
    1     32.0000  idle    0.000000    0.000000  0.00  0.00  0.00
    2     70.0000  idle    0.000000    0.000000  0.00  0.00  0.00

    Bought: 0.000 MWh
    Sold: 0.000 MWh
    Full cycles: 0.00
    Cash: 0.00
    Fees: 0.00
    Wear: 0.00
    Expected profit: 0.00

    """

  prices = "price\n32\n70\n"
  with_tool(() => {
    expect run_on(battery, prices) == CommandResult { stdout: expected }
  })
}

test "any one cost that's given as zero shows the costs, and changes no move" with scenarios {
  (battery, heading, cell) = each(
    (BatteryFile { ..lossy, wear_cost_per_mwh: 0 }, "", ""),
    (BatteryFile { ..lossy, high_charge_mwh: 0, high_charge_cost_per_mwh_hour: 0 }, "", ""),
    (BatteryFile { ..lossy, buy_fee_per_mwh: 0 }, "", ""),
    (BatteryFile { ..lossy, sell_fee_per_mwh: 0 }, "", ""),
    (lossy, ",buy_fee_per_mwh", ",0"),
    (lossy, ",sell_fee_per_mwh", ",0"),
  )

  expected = """
    time    price  action      power_mw  charge_mwh     cash  fees  wear
    1     10.0000  charge     10.000000    8.000000  -100.00  0.00  0.00
    2     50.0000  discharge   8.000000    0.000000   400.00  0.00  0.00

    Bought: 10.000 MWh
    Sold: 8.000 MWh
    Full cycles: 0.80
    Cash: 300.00
    Fees: 0.00
    Wear: 0.00
    Expected profit: 300.00

    """

  with_tool(() => {
    expect run_on(battery, "price{heading}\n10{cell}\n50{cell}\n")
      == CommandResult { stdout: expected }
  })
}

test "every interval pays for a high charge, and reaching the final charge may lose money"
    with scenarios {
  battery = BatteryFile {
    capacity_mwh: 100,
    start_charge_mwh: 100,
    final_charge_mwh: 90,
    max_charge_mw: 10,
    max_discharge_mw: 10,
    discharge_loss_percent: 20,
    wear_cost_per_mwh: 30,
    high_charge_mwh: 80,
    high_charge_cost_per_mwh_hour: 0.5,
  }

  expected = """
    time    price  action     power_mw  charge_mwh    cash  fees    wear
    1     10.0000  idle       0.000000  100.000000    0.00  0.00   20.00
    2     25.0000  discharge  4.000000   90.000000  200.00  0.00  310.00
    3     25.0000  idle       0.000000   90.000000    0.00  0.00   10.00

    Bought: 0.000 MWh
    Sold: 8.000 MWh
    Full cycles: 0.10
    Cash: 200.00
    Fees: 0.00
    Wear: 340.00
    Expected profit: -140.00

    """

  prices = "price\n10\n25\n25\n"
  with_tool(() => {
    expect run_on(battery, prices, "--minutes 120") == CommandResult { stdout: expected }
  })
}

test "the battery only goes above its high charge just before it sells" with scenarios {
  battery = BatteryFile {
    capacity_mwh: 100,
    max_charge_mw: 200,
    max_discharge_mw: 200,
    high_charge_mwh: 60,
    high_charge_cost_per_mwh_hour: 8,
  }

  expected = """
    time     price  action       power_mw  charge_mwh      cash  fees    wear
    1      10.0000  charge     120.000000   60.000000   -600.00  0.00    0.00
    2      40.0000  idle         0.000000   60.000000      0.00  0.00    0.00
    3      40.0000  idle         0.000000   60.000000      0.00  0.00    0.00
    4      20.0000  charge      80.000000  100.000000   -800.00  0.00  160.00
    5     100.0000  discharge  200.000000    0.000000  10000.00  0.00    0.00

    Bought: 100.000 MWh
    Sold: 100.000 MWh
    Full cycles: 1.00
    Cash: 8600.00
    Fees: 0.00
    Wear: 160.00
    Expected profit: 8440.00

    """

  prices = "price,sell_fee_per_mwh\n10,0\n40,35\n40,35\n20,35\n100,0\n"
  with_tool(() => {
    expect run_on(battery, prices, "--minutes 30") == CommandResult { stdout: expected }
  })
}

test "a level of high charge without its cost is refused" with scenarios {
  battery = BatteryFile {
    capacity_mwh: 100,
    max_charge_mw: 100,
    max_discharge_mw: 100,
    charge_loss_percent: 10,
    discharge_loss_percent: 10,
    high_charge_mwh: 80,
  }

  with_tool(() => {
    expect run_on(battery, "price\n20\n120\n") == refused(
      2,
      "battery.json: "
        + "high_charge_cost_per_mwh_hour is needed, since a level of high charge is given",
    )
  })
}

test "a fee in the battery adds to one in the forecast" with scenarios {
  battery = BatteryFile {
    capacity_mwh: 40,
    max_charge_mw: 100,
    max_discharge_mw: 100,
    charge_loss_percent: 20,
    buy_fee_per_mwh: 2.5,
  }

  expected = """
    time      price  action       power_mw  charge_mwh     cash     fees  wear
    16:00   10.0000  idle         0.000000    0.000000     0.00     0.00  0.00
    16:30   18.0000  charge     100.000000   40.000000  -900.00   175.00  0.00
    17:00   90.0000  discharge   80.000000    0.000000  3600.00  -320.00  0.00
    17:30  100.0000  idle         0.000000    0.000000     0.00     0.00  0.00

    Bought: 50.000 MWh
    Sold: 40.000 MWh
    Full cycles: 1.00
    Cash: 2700.00
    Fees: -145.00
    Wear: 0.00
    Expected profit: 2845.00

    """

  prices = "time,price,Buy_Fee_Per_MWh,sell_fee_per_mwh\n16:00,10,15,0\n16:30,18,1,0\n17:00,90,1,-8\n17:30,100,1,4\n"
  with_tool(() => {
    expect run_on(battery, prices, "--minutes 30") == CommandResult { stdout: expected }
  })
}

test "a credit is earned, but never by charging and discharging at once" with scenarios {
  battery = BatteryFile {
    capacity_mwh: 50,
    start_charge_mwh: 50,
    final_charge_mwh: 50,
    max_charge_mw: 100,
    max_discharge_mw: 100,
    charge_loss_percent: 20,
    discharge_loss_percent: 20,
  }

  expected = """
    time     price  action      power_mw  charge_mwh     cash      fees  wear
    1      10.0000  discharge  40.000000    0.000000   400.00      0.00  0.00
    2     -20.0000  idle        0.000000    0.000000     0.00      0.00  0.00
    3     -20.0000  charge     62.500000   50.000000  1250.00  -1875.00  0.00

    Bought: 62.500 MWh
    Sold: 40.000 MWh
    Full cycles: 1.00
    Cash: 1650.00
    Fees: -1875.00
    Wear: 0.00
    Expected profit: 3525.00

    """

  prices = "price,buy_fee_per_mwh\n10,-30\n-20,-30\n-20,-30\n"
  with_tool(() => {
    expect run_on(battery, prices) == CommandResult { stdout: expected }
  })
}

test "an empty fee is refused with its column and line" with scenarios {
  battery = BatteryFile {
    capacity_mwh: 100,
    max_charge_mw: 100,
    max_discharge_mw: 100,
    charge_loss_percent: 10,
    discharge_loss_percent: 10,
  }

  prices = "price,sell_fee_per_mwh\n20,1\n50,\n120,1\n"
  with_tool(() => {
    expect run_on(battery, prices) == refused(
      2,
      "prices.csv: line 3: sell_fee_per_mwh is too large or isn't a number, such as -12.5",
    )
  })
}
