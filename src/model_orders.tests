// A slow model of the statements, which follows README.md's rules for orders. It lists each hour's
// whole ride first, and then settles the balances by the clock. The program goes gauge by gauge.
import ./hours { Hour }
import ./made_up { OrderLine }
import ./model { Figures, Model, Place }
import ./model_wording { counted_row, period, stretch_name_at }

data Charge { place: Place, share: Int, missing: Int }

data OrderHour {
  order: Size,
  arrival: Hour,
  left: Int,
  ride: List<Place> = [],
  is_ride_whole: Bool = false,
  charges: List<Charge> = [],
}

fn hours_of(model: Model, orders: [OrderLine]) -> List<OrderHour> {
  var hours = List<OrderHour>()
  for index, order in orders {
    for leaves in 0..Int(model.river.hours) {
      arrival = leaves + order.travel
      if not order.pumped.hours.has(arrival) { continue }

      var water = OrderHour { order: index, arrival, left: order.pumped.liters }
      for gauge in order.dam + 1..model.river.sites.size {
        travel = model.travel(order.dam, gauge) else continue
        hour = leaves + travel
        if hour >= model.river.hours or model.is_meter_off(gauge, hour) { continue }
        water.ride.push(Place { gauge, hour })
        water.is_ride_whole = model.travel(order.gauge, gauge) is not none
        if water.is_ride_whole { break }
      }

      hours.push(water)
    }
  }

  hours
}

fn settle(model: Model, place: Place, edit hours: List<OrderHour>) {
  Figures { inflow, missing, combined_tolerance, .. } = model.figures_at(place) else return
  if missing <= combined_tolerance { return }

  riding = hours.sum(water => if water.ride.has(place) { water.left } else { 0 })
  var shared_out = 0
  for edit water in hours {
    if not water.ride.has(place) { continue }
    share = missing * water.left / (if riding > inflow { riding } else { inflow })
    water.left -= share
    water.charges.push(Charge { place, share, missing })
    shared_out += share
    expect water.left >= 0
  }

  expect shared_out <= missing
}

pub fn statements(model: Model, orders: [OrderLine]) -> Text {
  var hours = hours_of(model, orders)
  for hour in 0..Int(model.river.hours) {
    for gauge in 0..model.river.sites.size { settle(model, Place { gauge, hour }, edit hours) }
  }

  var text = "", buyers = List<Text>()
  for index, order in orders {
    own = hours.filter(water => water.order == index)
    if own.is_empty() { continue }
    buyers.push_unique(order.buyer)
    text += statement(model, order, own)
  }

  if not buyers.is_empty() { text += "\nBuyers\n" }
  for buyer in buyers {
    own = hours.filter(water => orders[water.order].buyer == buyer)
    ordered = own.sum(water => orders[water.order].pumped.liters)
    lost = own.flat_map(water => water.charges).sum(charge => charge.share)
    text += "  {buyer}: {ordered.with_commas()} L ordered, {lost.with_commas()} lost"
    for fate in Fate.all {
      liters = own.filter(water => fate_of(model, water) == fate).sum(water => water.left)
      text += ", {liters.with_commas()} {fate.column}"
    }

    text += "\n"
  }

  text
}

table Fate  | column: Str  | verdict: Str | ending: Str {
  arrived   | "arrived"    | "arrived"    | "L"
  unchecked | "unchecked"  | "unknown"    | "L is unchecked"
  late      | "on its way" | "unknown"    | "L is still on its way"
}

fn fate_of(model: Model, water: OrderHour) -> Fate {
  if water.arrival >= model.river.hours { return :late }
  is_checked = water.is_ride_whole and water.ride.all(place => model.figures_at(place) is not none)
  if is_checked { :arrived } else { :unchecked }
}

fn statement(model: Model, order: OrderLine, hours: [OrderHour]) -> Text {
  var text = "\nOrder of {order.pumped.liters.with_commas()} L an hour for {order.buyer}, "
  text += "from G{order.dam} to G{order.gauge}, "
  text += "leaving in {period(hours.map(water => water.arrival - order.travel))}\n"

  charges =
    hours.flat_map(water => water.charges).sorted_by(each => (each.place.gauge, each.place.hour))
  for name in Set.of(charges.map(charge => stretch_name_at(model, charge.place))) {
    own = charges.filter(charge => stretch_name_at(model, charge.place) == name)
    share = own.sum(charge => charge.share).with_commas()
    missing = own.sum(charge => charge.missing).with_commas()
    details = "{name}: {order.buyer} bears {share} of {missing} L"
    text += counted_row(own.map(charge => charge.place.hour), "LOSS", details)
  }

  for fate in Fate.all {
    own = hours.filter(water => fate_of(model, water) == fate)
    liters = own.sum(water => water.left).with_commas()
    text += counted_row(own.map(water => water.arrival), fate.verdict, "{liters} {fate.ending}")
  }

  text
}
