// All that a run with a mode finds. The tables, the picture and the exit code each read it.
import ./bus { Bus }
import ./checks { Assessment, is_within_sink, passes_sink }
import ./e24
import ./mode { Limits }
import ./rise { NominalOhms }

pub data Review {
  limits: Limits,
  assessments: List<Assessment>,
  fitting: List<NominalOhms>,  // the E24 values that are ok, in order
}

// If no resistances are given, it chooses one.
pub fn Review.new(bus: Bus, limits: Limits, given: [NominalOhms]) -> Review {
  claim identical(result.limits, limits)
  claim every assessment in result.assessments {
    identical(assessment, Assessment(bus, limits, assessment.resistance))
  }

  // A value is offered exactly when it would be ok if it were given.
  claim every value in result.fitting { e24.values.has(value) }
  claim every value in e24.values {
    result.fitting.has(value) == Assessment(bus, limits, value).is_ok()
  }

  claim if given.size > 0 {
    result.assessments.size == given.size
      and every index, each in result.assessments { each.resistance == given[index] }
  }

  // A run that's left to choose finds an ok resistance whenever there's one to find.
  claim if given.size == 0 {
    result.assessments.size == 1
      and result.has_ok() == (result.fitting.size > 0)
      and (result.suggestion() is not some(value) or result.assessments[0].resistance == value)
  }

  fitting = e24.values.filter(value => Assessment(bus, limits, value).is_ok())
  resistances: List<NominalOhms> = if given.is_empty() {
    [middle(fitting) else smallest_that_sinks(bus, limits)]
  } else {
    copy given
  }

  Review { limits, assessments: resistances.map(each => Assessment(bus, limits, each)), fitting }
}

pub fn Review.suggestion(self) -> NominalOhms? {
  claim match result {
    some(value) => @fitting.has(value)
    none => @fitting.is_empty()
  }

  middle(@fitting)
}

pub fn Review.resistances(self) -> List<NominalOhms> { @assessments.map(each => each.resistance) }

pub fn Review.has_ok(self) -> Bool { @assessments.any(assessment => assessment.is_ok()) }

// Of two middles, this takes the later.
fn middle(values: [NominalOhms]) -> NominalOhms? { values.get(values.size / 2) }

fn smallest_that_sinks(bus: Bus, limits: Limits) -> NominalOhms {
  claim any index, value in e24.values {
    value == result
      and is_within_sink(bus, limits, value)
      and every earlier in 0..index { not is_within_sink(bus, limits, e24.values[earlier]) }
  }

  e24.values.first_where(value => passes_sink(bus, limits, value))
    else panic("10 MΩ draws less than the least sink limit, even from 1 kV")
}
