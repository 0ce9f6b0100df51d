// What gauges say to each other. Requests go upstream, since a gauge doesn't know who's below it,
// and replies come back down. Nothing is acknowledged: a gauge keeps asking for what it lacks.
import ./hours { Hour }
import ./logbook { Excerpt }
import ./station { GaugeId, Station }

pub data Message { from: GaugeId, to: GaugeId, body: Body }
pub type Body = request(Request) | reply(Reply)

// A request may name gauges above the one that's asked, which passes on what it has from them.
pub data Request { stations: List<GaugeId>, readings: List<Want> }

// Asks for a gauge's readings from the hour `first` to the hour `last`, or as many as there are.
pub data Want { gauge: GaugeId, first: Size, last: Hour }

// A copy that skips hours is passed on as several excerpts, in order.
pub data Reply { stations: List<Station>, readings: List<(GaugeId, Excerpt)> }
