const sample = """
  \{"capacity_mwh": 400, "start_charge_mwh": 120.5, "final_charge_mwh": 200,
   "max_charge_mw": 100, "max_discharge_mw": 90.125,
   "charge_loss_percent": 5, "discharge_loss_percent": 7.25}
  """

// Returns the message for the sample with one part replaced.
fn refusal(part: Str, replacement: Str) -> Text {
  _ = parse(sample.replace(part, replacement)) catch e { return "{e}" }
  "accepted"
}

expect parse(sample) == Battery {
  capacity_mwh: 400,
  start_charge_mwh: 120.5,
  final_charge_mwh: 200,
  max_charge_mw: 100,
  max_discharge_mw: 90.125,
  charge_loss_percent: 5,
  discharge_loss_percent: 7.25,
}

test "a battery that can't exist is refused" {
  expect refusal("120.5", "400.001") == "start_charge_mwh is above capacity_mwh"
  expect refusal("200", "401") == "final_charge_mwh is above capacity_mwh"
  expect refusal("100", "-1") == `"max_charge_mw": must be 0 to 500000`
  expect refusal("400", "500001") == `"capacity_mwh": must be 0 to 500000`
  expect refusal("7.25", each("100", "-1"))
    == `"discharge_loss_percent": must be at least 0 and less than 100`
}

test "a limit is never rounded" {
  expect refusal("90.125", "90.1251")
    == `"max_discharge_mw": must have at most 3 digits after the point`
  expect refusal("7.25", "7.251")
    == `"discharge_loss_percent": must have at most 2 digits after the point`
}

test "a missing, repeated or unknown field is refused" {
  expect refusal(`"max_charge_mw": 100,`, "") == `"max_charge_mw": is needed`
  expect refusal("200", `200, "max_charge_mw": 5`) == `"max_charge_mw": appears twice`
  expect refusal("200", `200, "reserve_mwh": 5`)
    == "line 1: the name at column 75 isn't allowed here"
}

const fields: List<Text> = [
  "capacity_mwh", "start_charge_mwh", "final_charge_mwh", "max_charge_mw", "max_discharge_mw",
  "charge_loss_percent", "discharge_loss_percent",
]

// A file in which every field is 1, but for one that has another value or is left out.
fn file_with(changed: Str, value: Str?) -> Text {
  members =
    fields.filter_map(field => "\"{field}\": {if field == changed { try value } else { "1" }}")
  "\{{members.join(", ")}}"
}

// A default would keep the claims on `parse` true, since it changes what a file means.
test "no field has a default, or is guessed from what isn't a number in its range" {
  field = fields[each(0..fields.size)]
  expect parse(file_with(field, "1")) succeeds

  value: Str? = each(none, "null", "true", "[1]", `""`, `"one"`, `"1 MW"`, "-1", "0.0001", "1e6")
  _ = parse(file_with(field, value)) catch e {
    expect "{e}".starts_with("\"{field}\": ")
    return
  }

  panic("{field} was accepted")
}

// Returns the sample with more members.
fn sample_with(members: Str) -> Text { sample.replace("7.25", "7.25, {members}") }

test "costs and fees are read, to the ends of their ranges" {
  expect parse(
    sample_with(`"wear_cost_per_mwh": 1000000, "buy_fee_per_mwh": -1e6, "sell_fee_per_mwh": 0.0001`)
  )
    == Battery {
      ..parse(sample),
      wear_cost_per_mwh: 1_000_000,
      buy_fee_per_mwh: -1_000_000,
      sell_fee_per_mwh: 0.0001,
    }

  expect parse(sample_with(`"wear_cost_per_mwh": 0`)).wear_cost_per_mwh == 0
}

test "a cost or a fee that isn't a number in its range and steps is refused by name" {
  (field, too_low) = each(
    ("wear_cost_per_mwh", "-0.0001"),
    ("buy_fee_per_mwh", "-1000000.0001"),
    ("sell_fee_per_mwh", "-1000000.0001"),
  )

  value = each("null", "true", "[1]", `""`, `"one"`, "0.00001", "1000000.0001", "1e30", too_low)
  expect refusal("7.25", "7.25, \"{field}\": {value}").starts_with("\"{field}\": ")
}

fn high_charge_refusal(level: Str, cost: Str) -> Text {
  refusal("7.25", "7.25, \"high_charge_mwh\": {level}, \"high_charge_cost_per_mwh_hour\": {cost}")
}

test "a high charge needs a level within the capacity, and a cost" {
  expect high_charge_refusal(each("0", "0.001", "400"), each("0", "0.0001", "1e6")) == "accepted"
  expect high_charge_refusal("400.001", "1") == "high_charge_mwh is above capacity_mwh"
  expect refusal("7.25", `7.25, "high_charge_mwh": 0`)
    == "high_charge_cost_per_mwh_hour is needed, since a level of high charge is given"
  expect refusal("7.25", `7.25, "high_charge_cost_per_mwh_hour": 0`)
    == "high_charge_mwh is needed, since a cost of high charge is given"
}

test "a high charge's level or cost that isn't a number in its range and steps is refused by name" {
  value = each("null", "true", `"one"`, "-1", "0.00001", "1000000.0001")
  expect high_charge_refusal(value, "1").starts_with(`"high_charge_mwh": `)
  expect high_charge_refusal("0.0001", "1").starts_with(`"high_charge_mwh": `)
  expect high_charge_refusal("1", value).starts_with(`"high_charge_cost_per_mwh_hour": `)
}
