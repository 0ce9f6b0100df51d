// Proves that a loss is put down to the right stretch: the gauges that a balance names enclose one
// unbroken piece of the river, and its figures come from those gauges alone.
import ./balance { Volume }
import ./finding { Stretch, find }
import ./station { Station }
import ./stretch_rules { Column, Passage, heard, is_traced, passages, passages_with, total_with }
import ./upstream { Upstream }

spec fn names(stretch: Stretch, gauge: Size) -> Bool {
  stretch.sources.has(gauge) or stretch.bridged.has(gauge)
}

spec fn flows_into_silent(known: Upstream, gauge: Size, silent: Size) -> Bool {
  known.stations.get(silent) is some(station) and station.is_fed_by(gauge)
}

// No tributary is left out of a stretch, and no gauge from elsewhere is blamed with it.
pub proof fn a_stretch_is_unbroken(
  known: Upstream,
  station: Station,
  hour: Int,
  reading: Volume,
  gauge: Size,
) {
  claim if find(known, station, hour, reading) is :balance(stretch, _) {
    names(stretch, gauge)
      == (station.is_fed_by(gauge)
        or any silent in stretch.bridged { flows_into_silent(known, gauge, silent) })
  }

  passages_are_unbroken(known, station, hour, station.inflows.size, gauge)
}

proof fn passages_are_unbroken(
  known: Upstream,
  station: Station,
  hour: Int,
  count: Int,
  gauge: Size,
) {
  require 0 <= count <= station.inflows.size
  decreases (station.id, count)

  spec met = passages_with(known, station, hour, count)
  claim (any each in met { each.gauge == gauge })
    == ((any at in 0..count { station.inflows[at].from == gauge }) or any each in met {
      heard(known, each.gauge, each.hour) is none and flows_into_silent(known, gauge, each.gauge)
    })

  if count > 0 {
    passages_are_unbroken(known, station, hour, count - 1, gauge)
    last = station.inflows[count - 1]
    if known.stations.get(last.from) is some(silent) {
      passages_are_unbroken(known, silent, hour - last.travel, silent.inflows.size, gauge)
    }
  }
}

// What one gauge adds to a column: a source its reading, and a silent one its withdrawals.
spec fn share(known: Upstream, column: Column, passage: Passage) -> Int {
  if heard(known, passage.gauge, passage.hour) is some(reading) {
    return match column {
      :inflow => reading.liters
      :tolerance => reading.tolerance
      :withdrawn => 0
    }
  }

  silent = known.stations.get(passage.gauge) else return 0
  if column is :withdrawn { silent.withdrawn_in(passage.hour) } else { 0 }
}

pub proof fn figures_come_from_the_named_gauges(
  known: Upstream,
  station: Station,
  hour: Int,
  reading: Volume,
) {
  spec met = passages(known, station, hour)
  claim if find(known, station, hour, reading) is :balance(_, balance) {
    balance.inflow.liters == met.sum(each => share(known, :inflow, each))
      and balance.inflow.tolerance == met.sum(each => share(known, :tolerance, each))
      and balance.withdrawn
        == met.sum(each => share(known, :withdrawn, each)) + station.withdrawn_in(hour)
  }

  shares_add_up(known, :inflow, station, hour, station.inflows.size)
  shares_add_up(known, :tolerance, station, hour, station.inflows.size)
  shares_add_up(known, :withdrawn, station, hour, station.inflows.size)
}

proof fn shares_add_up(known: Upstream, column: Column, station: Station, hour: Int, count: Int) {
  require 0 <= count <= station.inflows.size
  decreases (station.id, count)

  claim total_with(known, column, station, hour, count)
    == total_with(known, column, station, hour, 0)
      + passages_with(known, station, hour, count).sum(each => share(known, column, each))

  if count > 0 {
    shares_add_up(known, column, station, hour, count - 1)
    last = station.inflows[count - 1]
    if known.stations.get(last.from) is some(silent) {
      shares_add_up(known, column, silent, hour - last.travel, silent.inflows.size)
    }
  }
}
