// The liters and the hours of one line of a statement, or of the list of losses.
import ./balance { Liters }
import ./hours { Hour, Window }

pub data Subtotal {
  liters: Liters = 0,
  hours: Window? = none,  // from the first that's counted to the last
  hour_count: Size = 0,
}

// It counts just these hours, which are in order.
pub spec fn Subtotal.counts(self, hours: [Int]) -> Bool {
  span = @hours else return @hour_count == 0 and hours.size == 0
  @hour_count == hours.size and hours.first() == span.first and hours.last() == span.last
}

// Hours have to be added in order.
pub fn Subtotal.add(edit self, hour: Hour, liters: Liters) {
  @liters += liters
  @hours = Window { first: @hours?.first else hour, last: hour }
  @hour_count += 1
}
