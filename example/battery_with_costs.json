{
  "capacity_mwh": 200,
  "start_charge_mwh": 50,
  "final_charge_mwh": 50,
  "max_charge_mw": 100,
  "max_discharge_mw": 100,
  "charge_loss_percent": 5,
  "discharge_loss_percent": 5,
  "wear_cost_per_mwh": 50,
  "high_charge_mwh": 160,
  "high_charge_cost_per_mwh_hour": 2,
  "buy_fee_per_mwh": 8
}
