# Notes

## Open questions about the spec

- **Is the final charge exact, or a minimum?** We take it as exact. The two differ only when it
  would pay to end fuller, such as when the last prices are negative, or when the battery can't
  discharge far enough in time.
- **Where is power measured?** We take it at the grid meter. A battery that charges at 10 MW for an
  hour buys 10 MWh and stores less. One that discharges at 10 MW sells 10 MWh and gives up more.

## Rules that must always hold

1. No interval both charges and discharges, however negative its price.
2. The battery is never asked for more than it can do. Its charge stays between empty and its
   capacity, and its power stays within the top power for that direction.
3. The plan ends at the final charge. If no plan can, I'm told so and get no plan, and I'm never
   told so when one can.
4. No plan within the limits earns more than the one I'm given. So it passes up any price gap that's
   too small to cover the losses.
5. The printed charge and profit are what I'd get by following the printed plan, losses included.
6. A mistake in my files is reported. It never turns into a plan for other prices or another battery.
