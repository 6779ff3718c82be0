# Stops at the first thing that's wrong. Load it first, so that its END skips any other.
function expect(holds, what) {
  if (holds) return
  print FILENAME ", line " FNR ": wrong " what
  failed = 1
  exit 1
}

END { if (failed) exit 1 }
