// The liters that some rates come to in each hour. The hours of the run are worked out once, so
// that they're quick to look up however many rates there are.
import ./balance { Liters }
import ./hours { Hour, Window, all_hours }

// So many liters in each hour of a window.
pub data Rate { liters: Size, hours: Window }

pub spec fn Rate.liters_in(self, hour: Int) -> Int {
  if @hours.first <= hour and hour <= @hours.last { @liters } else { 0 }
}

// The lists are shared, since every gauge gets a copy of the withdrawals of those above it.
pub type Schedule { pub readonly rates: Frozen<List<Rate>>, hourly: Frozen<List<Liters>> }
  claim every hour in 0..@hourly.size { @hourly[hour] == @rates.sum(rate => rate.liters_in(hour)) }

pub fn Schedule.of(take rates: List<Rate>, run_hours: u32) -> Schedule {
  claim result.rates.value == rates

  if rates.is_empty() {
    return Schedule { rates: Frozen.of(rates), hourly: Frozen.of([]) }
  }

  var hourly = List<Liters>(), total = sum_in_hour(rates, -1)
  for hour, change in hourly_changes(rates, run_hours) {
    invariant hourly.size == hour and total == rates.sum(rate => rate.liters_in(hour - 1))

    total += change
    hourly.push(total)
  }

  Schedule { rates: Frozen.of(rates), hourly: Frozen.of(hourly) }
}

// How many more liters each hour has than the one before it.
fn hourly_changes(rates: [Rate], run_hours: u32) -> List<Liters> {
  claim every hour, change in result {
    change == rates.sum(rate => rate.liters_in(hour)) - rates.sum(rate => rate.liters_in(hour - 1))
  }

  var changes = List.filled(run_hours, Liters(0))
  for rate in rates {
    Window { first, last } = rate.hours
    if first > last { continue }
    if 0 <= first < changes.size { changes[first] += rate.liters }
    if -1 <= last < changes.size - 1 { changes[last + 1] -= rate.liters }
  }

  changes
}

pub fn Schedule.total_in(self, hour: Hour) -> Liters {
  // Each rate that's in force counts once, and no other counts at all.
  claim result == @rates.sum(rate => rate.liters_in(hour))

  @hourly.get(hour) else sum_in_hour(@rates.value, hour)
}

fn sum_in_hour(rates: [Rate], hour: Hour) -> Liters {
  claim result == rates.sum(rate => rate.liters_in(hour))

  var total: Liters = 0
  for rate in rates {
    if rate.hours.has(hour) { total += rate.liters }
  }

  total
}

test "rates count in their first and last hours, and overlapping ones add up" {
  rates: List<Rate> = [
    Rate { liters: 5, hours: Window { first: 2, last: 3 } },
    Rate { liters: 70, hours: Window { first: 3, last: 4 } },
    Rate { liters: 100, hours: all_hours },
  ]

  schedule = Schedule.of(rates, each(0, 4, 9))
  expect [-1, 1, 2, 3, 4, 5].map(hour => schedule.total_in(hour)) == [100, 100, 105, 175, 170, 100]
}
