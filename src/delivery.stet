// What reached a gauge below a release, over several hours.
import ./balance { Balance, Volume, total }
import ./collected { logged, logged_liters, logged_tolerance }
import ./counted_hours { CountedHours }
import ./finding { find }
import ./gauge { Gauge }
import ./hours { Window }
import ./station { Station }
import ./stretch_rules { is_traced, total_above }
import ./upstream { Upstream }

pub data Delivery {
  whole: Balance,    // the total of the hours that have a balance
  hour_count: Size,  // how many they are
  hidden_loss: HiddenLoss?,
}

// The hours that are a loss when judged alone, though the whole isn't, and the total of just those.
pub data HiddenLoss { hours: CountedHours, sum: Balance }

// The hours in `first..end` for which the gauge has a reading, and so has every branch above it.
pub spec fn balanced_hours(known: Upstream, gauge: Gauge, first: Int, end: Int) -> [Int] {
  range_list(first, end).filter(hour => {
    logged(gauge, hour) is not none and is_traced(known, gauge.station, hour)
  })
}

// Each of these hours counts once, with all the tributaries and withdrawals of its stretch.
pub spec fn adds_up(whole: Balance, known: Upstream, gauge: Gauge, hours: [Int]) -> Bool {
  station = gauge.station
  whole.inflow.liters == hours.sum(hour => total_above(known, :inflow, station, hour))
    and whole.inflow.tolerance == hours.sum(hour => total_above(known, :tolerance, station, hour))
    and whole.withdrawn == hours.sum(hour => total_above(known, :withdrawn, station, hour))
    and whole.measured.liters == hours.sum(hour => logged_liters(gauge, hour))
    and whole.measured.tolerance == hours.sum(hour => logged_tolerance(gauge, hour))
}

// Whether an hour's balance is short by more than that hour's combined tolerances.
pub spec fn is_loss_alone(known: Upstream, gauge: Gauge, hour: Int) -> Bool {
  station = gauge.station
  due = total_above(known, :inflow, station, hour) - total_above(known, :withdrawn, station, hour)
  due - logged_liters(gauge, hour)
    > total_above(known, :tolerance, station, hour) + logged_tolerance(gauge, hour)
}

pub spec fn losing_hours(known: Upstream, gauge: Gauge, first: Int, end: Int) -> [Int] {
  balanced_hours(known, gauge, first, end).filter(hour => is_loss_alone(known, gauge, hour))
}

pub fn delivery_at(known: Upstream, gauge: Gauge, hours: Window) -> Delivery {
  spec counted = balanced_hours(known, gauge, hours.first, hours.last + 1)
  claim result.hour_count == counted.size and adds_up(result.whole, known, gauge, counted)

  // If any hour is a loss, then either the whole is one or the hours are named, and never both.
  spec losing = losing_hours(known, gauge, hours.first, hours.last + 1)
  claim (result.hidden_loss is not none)
    == (losing.size > 0 and result.whole.deserved_verdict() is not :loss)
  claim if result.hidden_loss is some(loss) {
    loss.hours.are(losing)
      and adds_up(loss.sum, known, gauge, losing)
      and loss.sum.deserved_verdict() is :loss
  }

  var hourly = List<Balance>(), losses = List<Balance>(), loss_hours = CountedHours {}
  for hour in hours.first..hours.last + 1 {
    spec done = balanced_hours(known, gauge, hours.first, hour)
    spec lost = losing_hours(known, gauge, hours.first, hour)

    invariant hourly.size == done.size
    invariant every at, each in hourly { adds_up(each, known, gauge, [done[at]]) }
    invariant loss_hours.are(lost)
    invariant losses.size == lost.size
    invariant every at, each in losses { adds_up(each, known, gauge, [lost[at]]) }
    invariant every each in losses { each.deserved_verdict() is :loss }

    finding = find(known, gauge.station, hour, gauge.logbook.entries[hour])
    :balance(_, balance) = finding else continue
    hourly.push(balance)
    if balance.verdict() is :loss {
      losses.push(balance)
      loss_hours.add(hour)
    }
  }

  whole = total(hourly)
  proof hours_add_up(hourly, known, gauge, counted)
  proof hours_add_up(losses, known, gauge, losing)
  hidden_loss: HiddenLoss? = if losses.is_empty() or whole.verdict() is :loss {
    none
  } else {
    HiddenLoss { hours: loss_hours, sum: total(losses) }
  }

  Delivery { whole, hour_count: hourly.size, hidden_loss }
}

// Taking the inflow columns first spares the prover a long search.
proof fn hours_add_up(hourly: [Balance], known: Upstream, gauge: Gauge, hours: [Int]) {
  require hourly.size == hours.size
  require every at, each in hourly { adds_up(each, known, gauge, [hours[at]]) }
  claim every whole: Balance {
    if whole.is_sum_of(hourly) { adds_up(whole, known, gauge, hours) }
  }

  spec station = gauge.station
  prove hourly.sum(each => each.inflow.liters)
    == hours.sum(hour => total_above(known, :inflow, station, hour))
  prove hourly.sum(each => each.inflow.tolerance)
    == hours.sum(hour => total_above(known, :tolerance, station, hour))
}

// What should have reached a gauge in the hours that lack nothing but its own reading.
pub data Unmeasured { hours: CountedHours, expected: Volume }

// The hours in `first..end` for which every branch above the gauge has a reading, but it has none.
pub spec fn unmeasured_hours(known: Upstream, gauge: Gauge, first: Int, end: Int) -> [Int] {
  range_list(first, end).filter(hour => {
    logged(gauge, hour) is none and is_traced(known, gauge.station, hour)
  })
}

// Each of these hours counts once, as it would in a balance.
pub spec fn is_due_in(expected: Volume, known: Upstream, station: Station, hours: [Int]) -> Bool {
  inflow = hours.sum(hour => total_above(known, :inflow, station, hour))
  expected.liters == inflow - hours.sum(hour => total_above(known, :withdrawn, station, hour))
    and expected.tolerance == hours.sum(hour => total_above(known, :tolerance, station, hour))
}

pub fn unmeasured_at(known: Upstream, gauge: Gauge, hours: Window) -> Unmeasured? {
  spec wanted = unmeasured_hours(known, gauge, hours.first, hours.last + 1)
  claim (result is not none) == (wanted.size > 0)
  claim if result is some(part) {
    part.hours.are(wanted) and is_due_in(part.expected, known, gauge.station, wanted)
  }

  var counted = CountedHours {}, expected = Volume.zero()
  for hour in hours.first..hours.last + 1 {
    spec done = unmeasured_hours(known, gauge, hours.first, hour)

    invariant counted.are(done) and is_due_in(expected, known, gauge.station, done)

    if gauge.logbook.entries[hour] is not none { continue }
    account = known.arriving(gauge.station, hour) else continue
    due = Volume { ..account.inflow, liters: account.inflow.liters - account.withdrawn }
    expected = expected.plus(due)
    counted.add(hour)
  }

  if counted.count == 0 { none } else { Unmeasured { hours: counted, expected } }
}
