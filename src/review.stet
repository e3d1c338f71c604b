// All that a run with a mode finds. The tables, the picture and the exit code each read it.
import ./bus { Bus }
import ./checks { Assessment }
import ./mode { Limits }
import ./rise { NominalOhms }

pub data Review { limits: Limits, assessments: List<Assessment> }

pub fn Review.new(bus: Bus, limits: Limits, resistances: [NominalOhms]) -> Review {
  Review { limits, assessments: resistances.map(each => Assessment(bus, limits, each)) }
}

pub fn Review.has_ok(self) -> Bool { @assessments.any(assessment => assessment.is_ok()) }
