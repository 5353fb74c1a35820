// Runs `work`, and returns its failure, if any, for a caller that has to clean up before it fails.
pub fn failure_of<E>(work: fn() fails E) -> E? {
  work() catch e { return some(e) }
  none
}
