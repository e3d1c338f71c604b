// The command line. Each quantity's range is checked here, as it's read.
import cli
import ./rise { Farads, Ohms }
import ./units

// Compares pull-up resistances for a two-wire open-drain bus.
pub data Options {
  resistances: Resistances,  // the pull-ups to compare, such as 1k 2.2k 4k7
  supply: Supply,            // the supply voltage, such as 3.3
  capacitance: Capacitance,  // the load on each line, such as 200p
}

pub Options is cli.Cli {
  resistances as "RESISTANCE"
  supply as "--supply VOLTS"
  capacitance as "--capacitance FARADS"
}

pub type Resistances = List<Resistance> where it.size > 0

pub data Resistance { ohms: Ohms }

pub Resistance is Shown {
  fn text(self) -> Text { units.show(@ohms, :ohm) }
}

pub Resistance is FromText {
  misfit = "must be from 1 to 1G ohms, such as 4.7k"
  fn read(text: Str) -> Resistance? {
    Resistance { ohms: try Ohms.of(try units.parse(text, :ohm)) }
  }
}

pub data Capacitance { farads: Farads }

pub Capacitance is Shown {
  fn text(self) -> Text { units.show(@farads, :farad) }
}

pub Capacitance is FromText {
  misfit = "must be from 1f to 1u farads, such as 200p"
  fn read(text: Str) -> Capacitance? {
    Capacitance { farads: try Farads.of(try units.parse(text, :farad)) }
  }
}

pub type Volts = F64 where 1e-3 <= it <= 1e3
pub data Supply { volts: Volts }

pub Supply is Shown {
  fn text(self) -> Text { units.show(@volts, :volt) }
}

pub Supply is FromText {
  misfit = "must be from 1m to 1k volts, such as 3.3"
  fn read(text: Str) -> Supply? { Supply { volts: try Volts.of(try units.parse(text, :volt)) } }
}
