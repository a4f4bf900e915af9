// The terminal that this program runs in.
import error
import ./cast { Dimensions, Extent }

// Returns the size of the window, if there is one.
pub fn size() -> Dimensions? {
  :ok(columns, rows) = Terminal.size(:output) else return none
  Dimensions { columns: try Extent.of(columns), rows: try Extent.of(rows) }
}

// Runs `f` with keys arriving as they're typed, unchanged and without an echo.
pub fn with_raw_keys<R: Owned, E>(f: fn() -> R fails E | error.Error) -> R {
  if not Terminal.is_terminal(:input) { return f() }
  :done(previous) = Terminal.set_input_mode(:raw) else fail error.other("can't set up the terminal")
  outcome = f() catch e {
    _ = Terminal.set_input_mode(previous)
    fail e
  }

  _ = Terminal.set_input_mode(previous)
  outcome
}
