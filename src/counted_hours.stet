// The hours that one line of a report counts.
import ./hours { Hour, Window }

pub data CountedHours {
  span: Window? = none,  // from the first that's counted to the last
  count: Size = 0,
}

// It counts just these hours, which are in order.
pub spec fn CountedHours.are(self, hours: [Int]) -> Bool {
  span = @span else return @count == 0 and hours.size == 0
  @count == hours.size and hours.first() == span.first and hours.last() == span.last
}

// Hours have to be added in order.
pub fn CountedHours.add(edit self, hour: Hour) {
  @span = Window { first: @span?.first else hour, last: hour }
  @count += 1
}
