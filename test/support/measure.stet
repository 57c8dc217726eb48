// What the scripts share: how they fail, and how they measure time and memory.
import unix { Process }

pub data Failed { why: Text }

// Returns the processor's time so far, so that other work on the machine doesn't count.
pub fn time_used() -> Duration {
  :ok(user, system, _) = Process.resource_usage() else fail Failed { why: "no measure of time" }
  1us * (user + system)
}

// Returns the most bytes that the script has had in memory. That never falls, so a script has to
// run the cases with the lowest limits first.
pub fn peak_memory() -> Int {
  :ok(_, _, bytes) = Process.resource_usage() else fail Failed { why: "no measure of memory" }
  bytes
}

// Fails unless the peak is under `limit` bytes.
pub fn check_peak(name: Str, limit: Int) {
  peak = peak_memory()
  if peak >= limit {
    fail Failed { why: "{name}: the peak is {peak / 1_000_000} MB" }
  }
}
