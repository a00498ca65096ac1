// Times the calls of the scripts in test/.

const time_limit = 10s

// Whether a check, which makes one call and looks at its answer, passes within the time limit.
pub fn is_met(name: Str, check: fn() -> Bool) -> Bool {
  start = Clock.monotonic()
  is_right = check()
  taken = Clock.monotonic() - start
  Console.print("  {name} took {taken}. Right: {is_right}")
  taken < time_limit and is_right
}
