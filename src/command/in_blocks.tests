// The plan as --blocks prints it.
import server/scenarios { CommandResult, run_command }
import ../main { example_files, with_tool }
import ./inputs { BatteryFile, example_battery, run_on }

test "--blocks joins neighbours of the same action, and idle ones too" with scenarios {
  battery = BatteryFile { capacity_mwh: 200, max_charge_mw: 100, max_discharge_mw: 100 }

  expected = """
    time   minutes  action       power_mw  charge_mwh      cash
    09:00      120  charge     100.000000  200.000000  -3000.00
    11:00      120  idle         0.000000  200.000000      0.00
    13:00      120  discharge  100.000000    0.000000  19000.00

    Expected profit: 16000.00

    """

  prices = "time,price\n09:00,10\n10:00,20\n11:00,50\n12:00,55\n13:00,100\n14:00,90\n"
  with_tool(() => {
    expect run_on(battery, prices, "--minutes 60 --blocks") == CommandResult { stdout: expected }
  })
}

test "a block has the average power, and its first interval's number if there are no times"
    with scenarios {
  battery = BatteryFile { capacity_mwh: 150, max_charge_mw: 100, max_discharge_mw: 100 }

  expected = """
    time  minutes  action      power_mw  charge_mwh      cash
    1         120  charge     75.000000  150.000000  -1500.00
    3         120  discharge  75.000000    0.000000  12000.00

    Expected profit: 10500.00

    """

  prices = "price\n10\n10\n80\n80\n"
  with_tool(() => {
    expect run_on(battery, prices, "--minutes 60 --blocks") == CommandResult { stdout: expected }
  })
}

test "a block's fees and wear cover all of it, and the totals stay" with scenarios {
  battery = BatteryFile {
    capacity_mwh: 180,
    max_charge_mw: 100,
    max_discharge_mw: 81,
    charge_loss_percent: 10,
    discharge_loss_percent: 10,
    wear_cost_per_mwh: 5,
    high_charge_mwh: 160,
    high_charge_cost_per_mwh_hour: 0.5,
    buy_fee_per_mwh: 2,
  }

  expected = """
    time   minutes  action       power_mw  charge_mwh      cash    fees    wear
    11:00      120  charge     100.000000  180.000000   3000.00  400.00   10.00
    13:00      180  idle         0.000000  180.000000      0.00    0.00   30.00
    16:00      120  discharge   81.000000    0.000000  21870.00  324.00  900.00

    Bought: 200.000 MWh
    Sold: 162.000 MWh
    Full cycles: 1.00
    Cash: 24870.00
    Fees: 724.00
    Wear: 940.00
    Expected profit: 23206.00

    """

  prices = """
    time,price,sell_fee_per_mwh
    11:00,-20,0
    12:00,-10,0
    13:00,40,0
    14:00,45,0
    15:00,42,0
    16:00,150,3
    17:00,120,1
    """

  with_tool(() => {
    expect run_on(battery, prices, "--minutes 60 --blocks") == CommandResult { stdout: expected }
  })
}

// Holding the averages from 11:00 and from 15:00 would earn 821.49 less than the profit.
test "the example's runs are cut where their average power wouldn't give their cash"
    with scenarios {
  expected = """
    time   minutes  action       power_mw  charge_mwh      cash
    09:00       60  idle         0.000000   50.000000      0.00
    10:00       60  discharge   47.500000    0.000000   2090.00
    11:00      120  charge     100.000000  190.000000   4500.00
    13:00       60  charge      10.526316  200.000000    131.58
    14:00       60  idle         0.000000  200.000000      0.00
    15:00       60  discharge   90.000000  105.263158   8550.00
    16:00       60  discharge  100.000000    0.000000  14000.00
    17:00       60  idle         0.000000    0.000000      0.00
    18:00       60  charge      52.631579   50.000000  -2000.00

    Expected profit: 27271.58

    """

  with_tool(() => {
    expect run_command("{example_files} --minutes 60 --blocks")
      == CommandResult { stdout: expected }
  })
}

test "a plan that only rests is one block" with scenarios {
  battery = BatteryFile {
    capacity_mwh: 200,
    start_charge_mwh: 50,
    final_charge_mwh: 50,
    max_charge_mw: 100,
    max_discharge_mw: 100,
    charge_loss_percent: 5,
    discharge_loss_percent: 5,
  }

  expected = """
    time   minutes  action  power_mw  charge_mwh  cash
    09:00      120  idle    0.000000   50.000000  0.00

    Expected profit: 0.00

    """

  prices = "time,price\n09:00,40\n09:30,41\n10:00,42\n10:30,41\n"
  with_tool(() => {
    expect run_on(battery, prices, "--minutes 30 --blocks") == CommandResult { stdout: expected }
  })
}

test "a block shows its first time as it was written, and its whole length" with scenarios {
  expected = """
    time              minutes  action     power_mw  charge_mwh   cash
    2027-01-06 23:45       15  charge     1.000000    0.250000  -2.50
    2027-01-07 00:00       15  discharge  1.000000    0.000000  25.00

    Expected profit: 22.50

    """

  prices = """
    time,price
    2027-01-06 23:45,10
    2027-01-06 23:50,10
    2027-01-06 23:55,10
    2027-01-07 00:00,100
    2027-01-07 00:05,100
    2027-01-07 00:10,100
    """

  battery = BatteryFile { capacity_mwh: 0.25, max_charge_mw: 1, max_discharge_mw: 1 }
  with_tool(() => {
    expect run_on(battery, prices, "--minutes 5 --blocks") == CommandResult { stdout: expected }
  })
}

test "a block may run through midnight" with scenarios {
  battery = BatteryFile { capacity_mwh: 20, max_charge_mw: 10, max_discharge_mw: 20 }

  expected = """
    time   minutes  action      power_mw  charge_mwh     cash
    23:00      120  charge     10.000000   20.000000  -300.00
    1:00        60  discharge  20.000000    0.000000  1800.00

    Expected profit: 1500.00

    """

  prices = "time,price\n23:00,10\n24:00,20\n1:00,90\n"
  with_tool(() => {
    expect run_on(battery, prices, "--minutes 60 --blocks") == CommandResult { stdout: expected }
  })
}

test "a block may be a single interval, and --blocks works with --no-time-check" with scenarios {
  battery = BatteryFile { capacity_mwh: 100, max_charge_mw: 100, max_discharge_mw: 100 }

  expected = """
    time   minutes  action       power_mw  charge_mwh      cash
    00:00       60  charge     100.000000  100.000000  -1000.00
    01:00       60  discharge  100.000000    0.000000   9000.00
    01:00       60  charge     100.000000  100.000000  -2000.00
    02:00       60  discharge  100.000000    0.000000   8000.00

    Expected profit: 14000.00

    """

  prices = "time,price\n00:00,10\n01:00,90\n01:00,20\n02:00,80\n"
  with_tool(() => {
    expect run_on(battery, prices, "--minutes 60 --blocks --no-time-check")
      == CommandResult { stdout: expected }
  })
}

test "a block may be longer than the longest interval that can be given" with scenarios {
  with_tool(() => {
    joined = run_on(example_battery, "price\n5\n5\n5\n", "--minutes {Int.max_value()} --blocks")
    expect joined.stdout.lines()[1].starts_with("1     27670116110564327421  idle  ")
  })
}

test "--blocks changes no refusal" with scenarios {
  fast = BatteryFile { capacity_mwh: 200, max_charge_mw: 100, max_discharge_mw: 100 }
  slow = BatteryFile { ..fast, final_charge_mwh: 200, max_charge_mw: 50, max_discharge_mw: 50 }
  (battery, prices, exit_code, message) = each(
    (slow, "time,price\n09:00,10\n10:00,20\n11:00,30\n", 1, "can't be reached"),
    (fast, "time,price\n09:00,10\n10:00,10\n12:00,10\n13:00,90\n", 2, "line 4"),
    (fast, "price\n1e12\n", 2, "too much to count"),
  )

  with_tool(() => {
    joined = run_on(battery, prices, "--minutes 60 --blocks")
    expect joined.exit_code == exit_code and joined.stdout == "" and joined.stderr.contains(message)
    expect joined == run_on(battery, prices)
  })
}

test "a buying fee that varies cuts a run of charging, and not one of discharging" with scenarios {
  battery = BatteryFile { capacity_mwh: 15, max_charge_mw: 10, max_discharge_mw: 10 }

  expected = """
    time   minutes  action      power_mw  charge_mwh     cash   fees  wear
    09:00       60  charge     10.000000   10.000000  -100.00  10.00  0.00
    10:00       60  charge      5.000000   15.000000   -50.00  25.00  0.00
    11:00      120  discharge   7.500000    0.000000  1200.00   0.00  0.00

    Bought: 15.000 MWh
    Sold: 15.000 MWh
    Full cycles: 1.00
    Cash: 1050.00
    Fees: 35.00
    Wear: 0.00
    Expected profit: 1015.00

    """

  prices = "time,price,buy_fee_per_mwh\n09:00,10,1\n10:00,10,5\n11:00,80,1\n12:00,80,5\n"
  with_tool(() => {
    expect run_on(battery, prices, "--minutes 60 --blocks") == CommandResult { stdout: expected }
  })
}

test "a long block's power is printed to more places" with scenarios {
  battery = BatteryFile {
    capacity_mwh: 53,
    final_charge_mwh: 53,
    max_charge_mw: 10,
    max_discharge_mw: 10,
  }

  expected = """
    time  minutes  action   power_mw  charge_mwh     cash
    1         360  charge  8.8333333   53.000000  -530.00

    Expected profit: -530.00

    """

  prices = "price\n10\n10\n10\n10\n10\n10\n"
  with_tool(() => {
    expect run_on(battery, prices, "--minutes 60 --blocks") == CommandResult { stdout: expected }
  })
}
