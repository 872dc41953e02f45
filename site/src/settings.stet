// What a person has chosen. None of it can change a speck's path.
import ./census { Sheet }
import ./history { Class }
import ./viewpoint { Outlook }

pub table Pace | label: Str | months_a_second: F64 {
  slow         | "Slow"     | 0.125
  steady       | "Steady"   | 0.5
  fast         | "Fast"     | 3.0
}

pub table Subject | label: Str {
  dust            | "Dust and paths"
  atlas           | "Atlas of harbors"
}

// What a tap on the sky does.
pub table Tool | label: Str {
  sprinkle     | "Sprinkle"
  ask          | "Ask"
}

// One class is lit up, and one speck of it is followed, after this many have been `skipped`.
pub data Spotlight { class: Class, skipped: Size = 0 }

// `picked` is the number of the speck that has been asked about.
pub data Settings {
  tool: Tool = :sprinkle,
  picked: Size? = none,
  spotlight: Spotlight? = none,
  subject: Subject = :dust,
  sheet: Sheet = :gentle,
  outlook: Outlook = :stars,
  is_widened: Bool = true,
  pace: Pace = :steady,
  is_paused: Bool = false,
  is_surveying: Bool = true,
}

pub fn Settings.months_a_second(self) -> F64 {
  if @is_paused { 0.0 } else { @pace.months_a_second }
}
