import system { FakeLog, FakeStdout }

test "the demo recommends a format and computes with it" {
  var stdout = FakeStdout.new()
  code = with Console = edit stdout, Log = FakeLog.new() { main() }
  expect code == 0
  expect stdout.out.utf8_lossy().lines() == [
    "exponent bits 0: worst error 1.277%",
    "exponent bits 1: worst error 0.090%",
    "exponent bits 2: worst error 0.001%  <- recommended",
    "exponent bits 3: worst error 0.032%",
    "exponent bits 4: worst error 0.090%",
    "exponent bits 5: worst error 0.091%",
    "sqrt(2) = 1.4140625, with the pattern 0100001101010000",
    "rounding each step: 0",
    "rounding once: 0.375",
  ]
}
