// The wait after a day's outage, in round trips of 20 ms, where the usual one is 1,000.
fn wait_with_loss(percent: Int) -> Int { 1000 + Pace(20, percent).extra(1000, 4_320_000) }

test wait_with_loss {
  0   => 36_000
  20  => 14_794
  50  => 2250
  99  => 1000
  100 => 36_000
}
