// A set of hours, which is quick to look in however many windows it was made from.
import ./hours { Hour, Window }

pub type HourSet { windows: List<Window> = [] }
  claim every window in @windows { window.first <= window.last }
  claim every later in 0..@windows.size {
    every earlier in 0..later { @windows[earlier].last < @windows[later].first }
  }

pub spec fn HourSet.covers(self, hour: Int) -> Bool {
  any window in @windows { window.first <= hour <= window.last }
}

pub fn HourSet.new() -> HourSet { HourSet {} }

// The windows may be in any order, and may overlap.
pub fn HourSet.of(windows: [Window]) -> HourSet {
  claim every hour: Int {
    result.covers(hour) == any window in windows { window.first <= hour <= window.last }
  }

  in_order = windows.sorted_by(window => window.first)
  var hours = HourSet {}
  for done, window in in_order {
    invariant every hour: Int {
      hours.covers(hour) == any each in in_order[..done] { each.first <= hour <= each.last }
    }

    hours.add(window)
  }

  hours
}

// Adds an hour that's later than all the others.
pub fn HourSet.push(edit self, hour: Hour) {
  proved require every other: Int {
    if @covers(other) { other < hour }
  }

  claim every other: Int {
    @covers(other) == ((old self).covers(other) or other == hour)
  }

  prove if @windows.last() is some(latest) { @covers(latest.first) }
  @add(Window { first: hour, last: hour })
}

// Windows have to be added in the order of their first hours.
fn HourSet.add(edit self, window: Window) {
  require if @windows.last() is some(latest) { latest.first <= window.first }
  claim every hour: Int {
    @covers(hour) == ((old self).covers(hour) or window.first <= hour <= window.last)
  }

  if window.first > window.last { return }
  if @windows.last() is some(latest) and window.first <= i128(latest.last) + 1 {
    @windows[@windows.size - 1].last = max(latest.last, window.last)
  } else {
    @windows.push(window)
  }
}

pub fn HourSet.has(self, hour: Hour) -> Bool {
  claim result == @covers(hour)

  next = @windows.get(@windows.partition_point(window => window.last < hour)) else return false
  next.first <= hour
}

pub fn HourSet.last(self) -> Hour? { @windows.last()?.last }

// The first of its hours from `start` on that passes a test.
pub fn HourSet.first_where(self, start: Hour, passes: fn(Hour) -> Bool) -> Hour? {
  for window in @windows[@windows.partition_point(each => each.last < start)..] {
    for hour in max(start, window.first)..=window.last {
      if passes(hour) { return hour }
    }
  }

  none
}

test "it has just the hours of its windows" (windows: List<Window>, hour: Hour) {
  hours = HourSet.of(windows)
  for tried in [hour] + windows.map(window => window.last) {
    expect hours.has(tried) == windows.any(window => window.has(tried))
  }
}
