// Works out all that the report says about each meter's night.
import parallel
import ./calendar { Night }
import ./decibels { Level }
import ./disturbances { Disturbance, DisturbanceRule }
import ./loudness { Loudness }
import ./quiet { QuietRule }
import ./spans { Span }
import ./survey { Survey }

pub data Rules { limits: List<Level>, quiet: QuietRule, disturbance: DisturbanceRule }

pub data MeterNight {
  night: Night,
  meter: Size,
  loudness: Loudness,
  peak_slot: Size,
  stretches: List<Span>,
  disturbances: List<Disturbance>,
}

// The results are in order of night, and then of meter.
pub fn analyze(ward: Survey, rules: Rules) -> List<MeterNight> {
  jobs = ward.sorted_nights()
    .flat_map(night => List.filled_by(ward.meters.size, meter => (night, meter)))
  parallel.map(
    jobs,
    ((night, meter)) => analyze_night(night, meter, ward.levels(night, meter), rules),
  )
}

fn analyze_night(night: Night, meter: Size, levels: [Level], rules: Rules) -> MeterNight {
  measured = loudness.measure(levels, rules.limits)
  MeterNight {
    night,
    meter,
    loudness: measured,
    peak_slot: levels.find(measured.peak) else panic("a surveyed night has at least one slot"),
    stretches: quiet.stretches(levels, rules.quiet),
    disturbances: disturbances.find(levels, rules.disturbance, []),
  }
}

pub fn MeterNight.quiet(self) -> Int { @stretches.sum(stretch => stretch.size()) }

pub fn MeterNight.longest_quiet(self) -> Int {
  @stretches.map(stretch => stretch.size()).max() else 0
}
