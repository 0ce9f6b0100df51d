// The liters and the hours of one line of a statement, or of the list of losses.
import ./balance { Liters }
import ./counted_hours { CountedHours }
import ./hours { Hour }

pub data Subtotal { liters: Liters = 0, hours: CountedHours = CountedHours {} }

// Hours have to be added in order.
pub fn Subtotal.add(edit self, hour: Hour, liters: Liters) {
  @liters += liters
  @hours.add(hour)
}
