import system { FakeLog, FakeStdout }

test "the demo skips the glitch, explains two plans and refuses the third" {
  var stdout = FakeStdout.new()
  code = with Console = edit stdout, Log = FakeLog.new() { main() }
  expect code == 0
  expect stdout.out.utf8_lossy() == """
    Skipped line 18: end_temperature: 912 is outside its bounds, 100 to 260
    Learned from 59 batches.

    Hot and fast, chance of a pass: 10.5% (the average batch: 78.4%)
       -1.74  charge_temperature
       -1.45  development
       -0.73  process
       +0.03  first_crack
       +0.05  end_temperature
       +0.41  origin

    Cooler and longer, chance of a pass: 90.1% (the average batch: 78.4%)
       -0.73  process
       +0.03  first_crack
       +0.05  end_temperature
       +0.27  charge_temperature
       +0.41  origin
       +0.90  development

    Refused charge_temperature: 2010 is outside its bounds, 100 to 260

    """
}
