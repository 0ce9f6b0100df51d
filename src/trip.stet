// When an order's water leaves its dam during the run, and when it passes each gauge below.
import ./hours { Hour, Window }
import ./river { Order, River }
import ./route { route_from }
import ./station { GaugeId }

pub data Trip {
  order: Order,
  leaving: Window,
  // This goes on past the buyer's gauge, since a stretch that spans it ends further down.
  travel: Map<GaugeId, Hour>,
} where leaving.first <= leaving.last

pub fn Trip.hour_count(self) -> Size { @leaving.last - @leaving.first + 1 }

// Returns none if the order only leaves after the run.
pub fn trip_of(river: River, order: Order) -> Trip? {
  leaving = try river.within_run(order.leaving)
  travel = Map.of(route_from(river, order.dam), stop => (stop.gauge, stop.travel))
  Trip { order, leaving, travel }
}
