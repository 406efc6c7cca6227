import system { FakeLog, FakeStdout }

test "the demo skips the glitch, advises on three plans and refuses the fourth" {
  var stdout = FakeStdout.new()
  code = with Console = edit stdout, Log = FakeLog.new() { main() }
  expect code == 0
  expect stdout.out.utf8_lossy() == """
    Skipped line 18: end_temperature: 912 is outside its bounds, 100 to 260
    Learned from 65 batches.

    Hot and fast, chance of a pass: 13.3% (the average batch: 95.6%)
       -2.51  development
       -2.14  charge_temperature
       -0.63  process
       +0.01  first_crack
       +0.04  end_temperature
       +0.27  origin
    Try charge_temperature: from 212 to 184.9, for a chance of 72.7%
    Try development: from 1:15 to 1:54, for a chance of 69.7%

    Cooler and longer, chance of a pass: 95.8% (the average batch: 95.6%)
       -0.63  process
       +0.01  first_crack
       +0.04  end_temperature
       +0.17  charge_temperature
       +0.18  development
       +0.27  origin
    Try charge_temperature: from 196 to 184.9, for a chance of 97.5%

    Much longer, chance of a pass: under 0.1% (the average batch: 95.6%)
      -13.36  development (logged only from 0:59 to 3:02)
       -0.63  process
       +0.01  first_crack
       +0.04  end_temperature
       +0.17  charge_temperature
       +0.27  origin
    Try development: from 3:20 to 1:54, for a chance of 95.8%
    Try charge_temperature: from 196 to 184.9, for a chance of under 0.1%

    Refused charge_temperature: 2010 is outside its bounds, 100 to 260

    """
}
