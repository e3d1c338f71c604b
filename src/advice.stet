// What a mode recommends for a bus, whichever resistances were given.
import ./bus { Bus }
import ./checks { Assessment, is_within_sink, passes_sink }
import ./e24
import ./mode { Limits }
import ./rise { NominalOhms }

pub data Advice {
  limits: Limits,
  fitting: List<NominalOhms>,  // the E24 values that are ok under those limits, in order
}

pub fn Advice.new(bus: Bus, limits: Limits) -> Advice {
  claim identical(result.limits, limits)

  // A value is offered exactly when it would be ok if it were given.
  claim every value in result.fitting { e24.values.has(value) }
  claim every value in e24.values {
    result.fitting.has(value) == Assessment(bus, limits, value).is_ok()
  }

  Advice { limits, fitting: e24.values.filter(value => Assessment(bus, limits, value).is_ok()) }
}

// Takes the middle value, or the larger of two middles.
pub fn Advice.suggestion(self) -> NominalOhms? {
  claim match result {
    some(value) => @fitting.has(value)
    none => @fitting.is_empty()
  }

  @fitting.get(@fitting.size / 2)
}

// Returns the resistance that a run shows if it's given none.
pub fn Advice.value_to_show(self, bus: Bus) -> NominalOhms {
  @suggestion() else smallest_that_sinks(bus, @limits)
}

fn smallest_that_sinks(bus: Bus, limits: Limits) -> NominalOhms {
  claim any index, value in e24.values {
    value == result
      and is_within_sink(bus, limits, value)
      and every earlier in 0..index { not is_within_sink(bus, limits, e24.values[earlier]) }
  }

  e24.values.first_where(value => passes_sink(bus, limits, value))
    else panic("10 MΩ draws less than the least sink limit, even from 1 kV")
}
