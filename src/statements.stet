// The buyer's view: what became of each order.
//
// Statements are made after the run, from the gauges' own logbooks. They mustn't use the ledgers,
// which depend on the radios.
import ./buyers { Totals }
import ./collected { every_logbook }
import ./gauge { Gauge }
import ./outcome { Outcome, outcome_of }
import ./river { River }
import ./sharing { Shipment, ship }
import ./trip { trip_of }
import ./wording { counted_line, hours_text, stretch_text, verdict_word, with_commas }

pub fn report(river: River, gauges: [Gauge]) -> Text {
  trips = river.orders.filter_map(order => trip_of(river, order))
  if trips.is_empty() { return "" }

  var text = "", buyers = Map<Text, Totals>()
  for shipment in ship(every_logbook(gauges), trips) {
    outcome = outcome_of(shipment, river.hours)
    text += statement(river, shipment, outcome)
    buyers.get_or_insert(shipment.trip.order.buyer, Totals()).add(shipment, outcome)
  }

  text += "\nBuyers\n"
  for buyer, totals in buyers { text += buyer_line(buyer, totals) }
  text
}

fn statement(river: River, shipment: Shipment, outcome: Outcome) -> Text {
  order = shipment.trip.order
  var text = "\nOrder of {with_commas(order.liters)} L an hour for {order.buyer}, "
  text += "from {river.sites[order.dam].name} to {river.sites[order.gauge].name}, "
  text += "leaving in {hours_text(shipment.trip.leaving)}\n"

  for loss in shipment.losses {
    share = "{with_commas(loss.borne.liters)} of {with_commas(loss.missing)} L"
    details = "{stretch_text(river, loss.stretch, loss.bottom)}: {order.buyer} bears {share}"
    text += counted_line(loss.borne.hours, verdict_word(:loss), details)
  }

  Outcome { arrived, unchecked, on_its_way } = outcome
  text += counted_line(arrived.hours, "arrived", "{with_commas(arrived.liters)} L")
  text += counted_line(unchecked.hours, "unknown", "{with_commas(unchecked.liters)} L is unchecked")
  text += counted_line(
    on_its_way.hours,
    "unknown",
    "{with_commas(on_its_way.liters)} L is still on its way",
  )
  text
}

fn buyer_line(buyer: Str, totals: Totals) -> Text {
  "  {buyer}: {with_commas(totals.ordered)} L ordered, {with_commas(totals.lost)} lost, "
    + "{with_commas(totals.arrived)} arrived, {with_commas(totals.unchecked)} unchecked, "
    + "{with_commas(totals.on_its_way)} on its way\n"
}
