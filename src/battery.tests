const sample = """
  \{"capacity_mwh": 400, "start_charge_mwh": 120.5, "final_charge_mwh": 200,
   "max_charge_mw": 100, "max_discharge_mw": 90.125,
   "charge_loss_percent": 5, "discharge_loss_percent": 7.25}
  """

// Returns the message for the sample with one part replaced.
fn refusal(part: Str, replacement: Str) -> Text {
  _ = parse(sample.replace(part, replacement)) catch e { return "{e}" }
  "accepted"
}

expect parse(sample) == Battery {
  capacity_mwh: 400,
  start_charge_mwh: 120.5,
  final_charge_mwh: 200,
  max_charge_mw: 100,
  max_discharge_mw: 90.125,
  charge_loss_percent: 5,
  discharge_loss_percent: 7.25,
}

test "a battery that can't exist is refused" {
  expect refusal("120.5", "400.001") == "start_charge_mwh is above capacity_mwh"
  expect refusal("200", "401") == "final_charge_mwh is above capacity_mwh"
  expect refusal("100", "-1") == `"max_charge_mw": must be 0 to 500000`
  expect refusal("400", "500001") == `"capacity_mwh": must be 0 to 500000`
  expect refusal("7.25", each("100", "-1"))
    == `"discharge_loss_percent": must be at least 0 and less than 100`
}

test "a limit is never rounded" {
  expect refusal("90.125", "90.1251")
    == `"max_discharge_mw": must have at most 3 digits after the point`
  expect refusal("7.25", "7.251")
    == `"discharge_loss_percent": must have at most 2 digits after the point`
}

test "a missing, repeated or unknown field is refused" {
  expect refusal(`"max_charge_mw": 100,`, "") == `"max_charge_mw": is needed`
  expect refusal("200", `200, "max_charge_mw": 5`) == `"max_charge_mw": appears twice`
  expect refusal("200", `200, "reserve_mwh": 5`)
    == "line 1: the name at column 75 isn't allowed here"
}
