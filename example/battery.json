{
  "capacity_mwh": 200,
  "start_charge_mwh": 50,
  "final_charge_mwh": 50,
  "max_charge_mw": 100,
  "max_discharge_mw": 100,
  "charge_loss_percent": 5,
  "discharge_loss_percent": 5
}
