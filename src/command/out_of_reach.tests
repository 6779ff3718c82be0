// A final charge that can't be reached, and the faults that are reported before it.
import server/scenarios
import ../main { example_prices, with_tool }
import ./inputs { BatteryFile, example_battery, forecast_of, in_kwh, lossless, run_on }
import ./refusals { line_break, not_a_number, refused, unknown_column, wrong_distance }

test "a final charge that's out of reach gets a message and no plan" with scenarios {
  battery = BatteryFile { ..example_battery, final_charge_mwh: 200 }
  with_tool(() => {
    expect run_on(battery, example_prices, "-m 6 --no-time-check") == refused(
      1,
      "the final charge of 200.000 MWh can't be reached: "
        + "at full power in every interval, the battery only gets to 145.000000 MWh",
    )

    // The example's rows are hourly, and that fault comes first.
    expect run_on(battery, example_prices, "-m 6") == wrong_distance(3, 6)
  })
}

test "a final charge that's out of reach is reported at prices that are slow to search"
    with scenarios {
  prices = "price\n" + List.filled_by(1440, at => "{at - 1440}\n").join("")
  with_tool(() => {
    expect run_on(in_kwh, prices, "--minutes 5") == refused(
      1,
      "the final charge of 200000.000 MWh can't be reached: "
        + "at full power in every interval, the battery only gets to 55700.000000 MWh",
    )
  })
}

test "costs that are refused exit with 2, even if the final charge is out of reach" with scenarios {
  slow = BatteryFile {
    capacity_mwh: 500_000,
    start_charge_mwh: 500_000,
    max_charge_mw: 1,
    max_discharge_mw: 100_000,
  }

  dear = BatteryFile { ..slow, wear_cost_per_mwh: 1e6, sell_fee_per_mwh: 1e6 }
  prices = "price\n1\n2\n3\n"
  with_tool(() => {
    expect run_on(BatteryFile { ..slow, wear_cost_per_mwh: 1 }, prices).exit_code == 1
    expect run_on(BatteryFile { ..slow, wear_cost_per_mwh: -1 }, prices)
      == refused(2, `battery.json: "wear_cost_per_mwh": must be 0 to 1000000`)
    expect run_on(dear, prices) == refused(
      2,
      "over 1,000,000,000,000 is at stake, which is too much to count exactly: "
        + "give the prices and costs in a larger unit, such as thousands",
    )
  })
}

test "a misleading forecast exits with 2, even if the final charge is out of reach" with scenarios {
  with_tool(() => {
    expect run_on(in_kwh, "price,buy_fee\n1,2\n") == unknown_column("buy_fee")
    expect run_on(in_kwh, "price,\n1,\"\n2,\"\n") == line_break(2)
    expect run_on(in_kwh, forecast_of(["1", "Total"])) == not_a_number(3)
    expect run_on(in_kwh, forecast_of(["10:00:00.0", "9:00:00.0"])) == wrong_distance(3, 60)
  })
}

test "the closest charge is rounded toward the start" with scenarios {
  full = BatteryFile { ..lossless, start_charge_mwh: 10 }
  with_tool(() => {
    expect run_on(full, "price\n" + "6\n".repeat(11), "--minutes 5") == refused(
      1,
      "the final charge of 0.000 MWh can't be reached: "
        + "at full power in every interval, the battery only gets to 0.833334 MWh",
    )
  })
}

test "too large a stake exits with 2, even if the final charge is out of reach" with scenarios {
  battery = BatteryFile {
    capacity_mwh: 200,
    final_charge_mwh: 200,
    max_charge_mw: 50,
    max_discharge_mw: 50,
  }

  with_tool(() => {
    expect run_on(battery, "price\n1e12\n") == refused(
      2,
      "over 1,000,000,000,000 is at stake, which is too much to count exactly: "
        + "give the prices in a larger unit, such as thousands",
    )
  })
}
