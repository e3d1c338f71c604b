// All that a run works out. The picture, the tables and the exit code each read it.
import ./advice { Advice }
import ./bus { Bus }
import ./checks { Assessment }
import ./mode { Limits }
import ./rise { NominalOhms }
import ./timing { Trace }

// One pull-up that the run shows. Its trace is at the nominal value, and it has an assessment if
// there's a mode.
pub data Candidate { trace: Trace, assessment: Assessment? }

pub fn Candidate.is_ok(self) -> Bool { @assessment is some(checked) and checked.is_ok() }

// There's advice if there's a mode.
pub data Results { bus: Bus, candidates: List<Candidate>, advice: Advice? }

// Whether the trace and the assessment are both for this bus and this resistance.
spec fn Candidate.is_for(self, bus: Bus, limits: Limits?, resistance: NominalOhms) -> Bool {
  identical(@trace, Trace(bus, resistance)) and match limits {
    none => @assessment is none
    some(chosen) =>
      @assessment is some(checked) and identical(checked, Assessment(bus, chosen, resistance))
  }
}

// `limits` is none if there's no mode.
pub fn Results.new(bus: Bus, limits: Limits?, given: [NominalOhms]) -> Results {
  claim identical(result.bus, bus)
  claim match limits {
    none => result.advice is none
    some(chosen) => result.advice is some(advice) and identical(advice, Advice(bus, chosen))
  }

  // Each resistance that was given is a candidate, in order.
  claim if given.size > 0 or limits is none {
    result.candidates.size == given.size
      and every index, each in result.candidates { each.is_for(bus, limits, given[index]) }
  }

  // A run that's left to choose finds an ok resistance whenever there's one to find.
  claim if given.size == 0 and result.advice is some(advice) {
    result.candidates.size == 1
      and result.candidates[0].is_for(bus, limits, advice.value_to_show(bus))
      and result.candidates[0].is_ok() == (advice.fitting.size > 0)
      and (advice.suggestion() is not some(value)
        or result.candidates[0].is_for(bus, limits, value))
  }

  advice = limits.map(chosen => Advice(bus, chosen))
  resistances: List<NominalOhms> = if given.is_empty() and advice is some(found) {
    [found.value_to_show(bus)]
  } else {
    copy given
  }

  candidates = resistances.map(resistance => Candidate {
    trace: Trace(bus, resistance),
    assessment: limits.map(chosen => Assessment(bus, chosen, resistance)),
  })

  Results { bus, candidates, advice }
}

// Whether there's a mode, and no candidate is ok under it.
pub fn Results.fails_mode(self) -> Bool {
  @advice is not none and not @candidates.any(candidate => candidate.is_ok())
}
