type Timer {
  /// Pauses the caller.
  /// @param seconds how long to pause
  fn wait(seconds: Int)

  /// Ends the pause early.
  fn cancel()
}

type Alarm : Timer {
  /// Pauses the caller, and then rings.
  /// @param ms how long to pause, in milliseconds
  fn wait(seconds: Int)
}
