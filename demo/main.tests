import system { FakeLog, FakeStdout }

test "the helpers survive the payment, and go after it" {
  var stdout = FakeStdout.new()
  code = with Console = edit stdout, Log = FakeLog.new() { main() }
  expect code == 0
  expect stdout.out.utf8_lossy().lines() == [
    "A payment begins",
    "  bank      top_queue     bank (focused)",
    "  music     normal_queue  music (perceptible)",
    "  game      frozen        game (hidden)",
    "  payments  top_queue     bank (focused) -> payments",
    "  keystore  top_queue     bank (focused) -> payments -> keystore",
    "  receipts  low_queue     bank (focused) -> receipts (capped at background)",
    "The phone needs 800 MB",
    "  ended game (unneeded), freeing 600 MB",
    "  ended receipts (background), freeing 30 MB",
    "  ended music (perceptible), freeing 120 MB",
    "  still 50 MB short",
    "The payment is over",
    "  payments  frozen        payments (hidden)",
    "  keystore  frozen        keystore (hidden)",
    "The phone needs 100 MB",
    "  ended payments (unneeded), freeing 90 MB",
    "  ended keystore (unneeded), freeing 40 MB",
  ]
}
