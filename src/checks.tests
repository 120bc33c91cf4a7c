import ./helpers { warnings_in }

test "a comment that matches its function has no warnings" {
  expect warnings_in("/// Adds.\n/// @param a x\n/// @param b y\n/// @returns z\nfn f(a, b) -> T")
    == []
}

test "tags that no longer match are reported on their own lines" {
  source = `
    module m {
      /// Moves.
      /// @param y down
      /// @param speed gone
      /// @param x across
      /// @returns gone too
      fn move(x, y)
    }
    `
  expect warnings_in(source) == [
    "4: m.move has no parameter named speed",
    "5: x is declared before y, but documented after it",
    "6: m.move returns nothing, but has @returns",
  ]
}

test "only a function has parameters and a result" {
  expect warnings_in("/// @returns a\n/// @param b c\n{each("type", "module")} T") == [
    "1: @returns doesn't apply to T, which isn't a function",
    "2: @param doesn't apply to T, which isn't a function",
  ]
}
