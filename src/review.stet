// All that a run with a mode finds. The tables, the picture and the exit code each read it.
import ./bus { Bus }
import ./checks { Assessment }
import ./e24
import ./mode { Limits }
import ./rise { NominalOhms }

pub data Review {
  limits: Limits,
  assessments: List<Assessment>,
  fitting: List<NominalOhms>,  // the E24 values that are ok, in order
}

pub fn Review.new(bus: Bus, limits: Limits, resistances: [NominalOhms]) -> Review {
  fitting = e24.values.filter(value => Assessment(bus, limits, value).is_ok())
  Review { limits, assessments: resistances.map(each => Assessment(bus, limits, each)), fitting }
}

pub fn Review.suggestion(self) -> NominalOhms? { @fitting.get(@fitting.size / 2) }

pub fn Review.has_ok(self) -> Bool { @assessments.any(assessment => assessment.is_ok()) }
