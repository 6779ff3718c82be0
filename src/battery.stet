// The owner's description of her battery.
import json { Json }

// MW or MWh, to the nearest kW or kWh. Two amounts of the largest size still add up within an Int
// in the search's units.
pub type Thousandths = Decimal(3)
pub type Amount = Thousandths where 0 <= it <= 500_000

pub type Percent = Decimal(2)
pub type Loss = Percent where 0 <= it < 100

// Money for each MWh, or for holding one for an hour. A fee that's below zero is a credit.
pub type PerMwh = Decimal(4)
pub type Cost = PerMwh where 0 <= it <= 1_000_000
pub type Fee = PerMwh where -1_000_000 <= it <= 1_000_000

// Power is measured at the grid meter, and charge inside the battery. A cost or a fee that's left
// out counts as zero, but only one that's given makes the plan show its costs.
pub data Battery {
  capacity_mwh: Amount,
  start_charge_mwh: Amount,
  final_charge_mwh: Amount,
  max_charge_mw: Amount,
  max_discharge_mw: Amount,
  charge_loss_percent: Loss,
  discharge_loss_percent: Loss,
  wear_cost_per_mwh: Cost? = none,
  high_charge_mwh: Amount? = none,
  high_charge_cost_per_mwh_hour: Cost? = none,
  buy_fee_per_mwh: Fee? = none,
  sell_fee_per_mwh: Fee? = none,
}
  where start_charge_mwh <= capacity_mwh, "start_charge_mwh is above capacity_mwh",
    final_charge_mwh <= capacity_mwh, "final_charge_mwh is above capacity_mwh",
    high_charge_mwh is none or high_charge_cost_per_mwh_hour is not none,
    "high_charge_cost_per_mwh_hour is needed, since a level of high charge is given",
    high_charge_cost_per_mwh_hour is none or high_charge_mwh is not none,
    "high_charge_mwh is needed, since a cost of high charge is given",
    (high_charge_mwh else 0) <= capacity_mwh, "high_charge_mwh is above capacity_mwh"

Battery is Json { null_is_none = false }

// A field that isn't known is refused, since the plan would ignore whatever limit it states.
pub fn parse(source: [u8]) -> Battery {
  // The battery is just what the file says, and a file that describes a battery is accepted.
  claim if succeeds { json.means_strictly(json.unmarked(source), result) }
  claim every battery: Battery {
    if is_utf8(json.unmarked(source)) and json.means_strictly(json.unmarked(source), battery) {
      succeeds and result == battery
    }
  }

  json.decode_strict<Battery>(source)
}
