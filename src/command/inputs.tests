// The batteries and forecasts that the command's tests share, and the way to run it on them.
import json
import server/scenarios { CommandResult, run_command, write_file }

// What a test writes in the battery's file. Unlike a Battery, it may break the rules.
pub data BatteryFile {
  capacity_mwh: F64,
  start_charge_mwh: F64 = 0,
  final_charge_mwh: F64 = 0,
  max_charge_mw: F64,
  max_discharge_mw: F64,
  charge_loss_percent: F64 = 0,
  discharge_loss_percent: F64 = 0,
  wear_cost_per_mwh: F64? = none,
  high_charge_mwh: F64? = none,
  high_charge_cost_per_mwh_hour: F64? = none,
  buy_fee_per_mwh: F64? = none,
  sell_fee_per_mwh: F64? = none,
}

BatteryFile is json.Json

pub const example_battery = BatteryFile {
  capacity_mwh: 200,
  start_charge_mwh: 50,
  final_charge_mwh: 50,
  max_charge_mw: 100,
  max_discharge_mw: 100,
  charge_loss_percent: 5,
  discharge_loss_percent: 5,
}

pub const lossless = BatteryFile { capacity_mwh: 10, max_charge_mw: 10, max_discharge_mw: 10 }
pub const lossy = BatteryFile { ..lossless, charge_loss_percent: 20 }

// Its charges were typed in kWh by mistake, so it would take months to fill.
pub const in_kwh = BatteryFile {
  capacity_mwh: 200_000,
  start_charge_mwh: 50_000,
  final_charge_mwh: 200_000,
  max_charge_mw: 50,
  max_discharge_mw: 50,
  charge_loss_percent: 5,
  discharge_loss_percent: 5,
}

// Gives each time the price in the same position.
pub fn forecast_of(cells: [Str], prices: [Int] = [10, 50, 30]) -> Text {
  var text: Text = "time,price\n"
  for at, cell in cells { text.add("{cell},{prices[at]}\n") }
  text
}

// Writes prices.csv and battery.json, and runs the command on them.
pub fn run_on(battery: BatteryFile, prices: Str, options: Str = "--minutes 60") -> CommandResult {
  write_file("prices.csv", prices)
  write_file("battery.json", json.encode(battery))
  run_command("prices.csv battery.json {options}")
}
