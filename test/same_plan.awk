# Checks that a plan's blocks join its own rows. It reads the plan and then its blocks, both with
# costs and numbered rows, and needs `minutes` and expect.awk.
FNR == 1 || NF != 8 { next }

FILENAME == ARGV[1] { action[$1] = $3; power[$1] = $4; charge[$1] = $5; next }

{
  expect($1 == done + 1, "time")
  expect($3 != action[done] || power[$1] != power[done], "cut between equal powers")
  cuts += $3 == action[done]
  for (left = $2; left > 0; left -= minutes) expect(action[++done] == $3, "action")
  averages += power[$1] != power[done]
  expect($5 == charge[done], "charge")
}

END { expect(cuts > 0 && averages > 0, "mix of runs") }
