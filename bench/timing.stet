// Times the calls that a benchmark makes.

// Prints how long a call takes. Each is given its number, and returns how much it found. Printing
// that keeps the compiler from dropping the work.
pub fn time<E>(name: Str, calls: Size, call: fn(Int) -> Int fails E) fails E {
  start = Clock.monotonic()
  var found = 0
  for at in 0..calls { found += call(at) }
  nanoseconds = (Clock.monotonic() - start).micros() * 1000 / calls
  Console.print("  {name}: {nanoseconds.with_commas()} ns a call, {found.with_commas()} found")
}
