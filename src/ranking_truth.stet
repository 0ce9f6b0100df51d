// Proves that the list of losses sends no inspector to the wrong place. As in conservation.stet,
// `flow(gauge, hour)` is the volume that really passed a gauge.
import ./balance_rules { flagged_loss, flagged_tolerance, has_balance }
import ./conservation { are_meters_honest, lost_in_stretch, the_expected_range_is_true }
import ./ranking { Line, flagged_hours }
import ./station { Station }
import ./upstream { Upstream }

// This holds of each line that `rank` returns.
pub proof fn a_listed_stretch_really_lost_that_water(
  known: Upstream,
  flow: fn(Int, Int) -> Int,
  station: Station,
  line: Line,
  run_hours: u32,
) {
  require are_meters_honest(known, flow) and line.is_true_to(known, run_hours)
  require known.stations.get(line.bottom) == station

  spec hours = flagged_hours(known, line.bottom, line.stretch, run_hours)
  spec lost = hours.sum(hour => lost_in_stretch(known, flow, station, hour))
  claim every hour in hours { lost_in_stretch(known, flow, station, hour) > 0 }
  claim line.missing.liters - line.tolerance <= lost <= line.missing.liters + line.tolerance

  prove every hour in hours {
    off = flagged_loss(known, line.bottom, hour) - lost_in_stretch(known, flow, station, hour)
    off.abs() <= flagged_tolerance(known, line.bottom, hour)
      and lost_in_stretch(known, flow, station, hour) > 0
  } by {
    the_expected_range_is_true(known, flow, station, hour)
  }
}
