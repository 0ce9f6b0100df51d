// What a gauge concludes about the stretch above it.
import ./balance { Balance, Volume }
import ./hours { Hour }
import ./station { GaugeId, Station }
import ./stretch_rules {
  is_traced, is_traced_at, passages, silent_among, sources_among, total_above,
}
import ./upstream { Upstream }

// A stretch runs from its sources down to the gauge that balances it, past any bridged gauges.
pub data Stretch { sources: List<GaugeId>, bridged: List<GaugeId> }

pub type Finding =
  | balance(Stretch, Balance)
  | no_reading               // the gauge's own meter gave nothing
  | untraced(List<GaugeId>)  // these neighbors are silent, and couldn't be bridged

// A finding as its gauge announces it. A revision replaces the earlier one for the same hour.
pub data Posting { gauge: GaugeId, hour: Hour, finding: Finding, is_revision: Bool }

pub fn find(known: Upstream, station: Station, hour: Hour, reading: Volume?) -> Finding {
  claim (result is :balance(_, _)) == (reading is not none and is_traced(known, station, hour))
  claim if result is :balance(_, balance) {
    balance.measured == reading
      and balance.inflow.liters == total_above(known, :inflow, station, hour)
      and balance.inflow.tolerance == total_above(known, :tolerance, station, hour)
      and balance.withdrawn == total_above(known, :withdrawn, station, hour)
  }

  claim if result is :balance(stretch, _) {
    stretch.sources == sources_among(known, passages(known, station, hour))
      and stretch.bridged == silent_among(known, passages(known, station, hour))
  }

  claim (result is :no_reading) == (reading is none)
  claim if result is :untraced(neighbors) {
    neighbors
      == station.inflows
        .filter(each => not is_traced_at(known, each.from, hour - each.travel))
        .map(each => each.from)
  }

  measured = reading else return :no_reading
  account = known.arriving(station, hour) else {
    untraced = station.inflows.filter(each => known.passing(each.from, hour - each.travel) is none)
    return :untraced(untraced.map(each => each.from))
  }

  :balance(
    Stretch { sources: account.sources, bridged: account.bridged },
    Balance { inflow: account.inflow, withdrawn: account.withdrawn, measured },
  )
}

// Whether a reading that's still on its way could change this finding.
pub fn Finding.may_change(self) -> Bool {
  match self {
    :balance(stretch, _) => not stretch.bridged.is_empty()
    :no_reading => false
    :untraced(_) => true
  }
}
