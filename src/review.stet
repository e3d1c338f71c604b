// All that a run with a mode finds. The tables, the picture and the exit code each read it.
import ./bus { Bus }
import ./checks { Assessment, passes_sink }
import ./e24
import ./mode { Limits }
import ./rise { NominalOhms }

pub data Review {
  limits: Limits,
  assessments: List<Assessment>,
  fitting: List<NominalOhms>,  // the E24 values that are ok, in order
}

// If no resistances are given, it chooses one.
pub fn Review.new(bus: Bus, limits: Limits, given: [NominalOhms]) -> Review {
  fitting = e24.values.filter(value => Assessment(bus, limits, value).is_ok())
  resistances: List<NominalOhms> = if given.is_empty() {
    [middle(fitting) else smallest_that_sinks(bus, limits)]
  } else {
    copy given
  }

  Review { limits, assessments: resistances.map(each => Assessment(bus, limits, each)), fitting }
}

pub fn Review.suggestion(self) -> NominalOhms? { middle(@fitting) }

pub fn Review.resistances(self) -> List<NominalOhms> { @assessments.map(each => each.resistance) }

pub fn Review.has_ok(self) -> Bool { @assessments.any(assessment => assessment.is_ok()) }

// Of two middles, this takes the later.
fn middle(values: [NominalOhms]) -> NominalOhms? { values.get(values.size / 2) }

fn smallest_that_sinks(bus: Bus, limits: Limits) -> NominalOhms {
  e24.values.first_where(value => passes_sink(bus, limits, value))
    else panic("10 MΩ draws less than the least sink limit, even from 1 kV")
}
