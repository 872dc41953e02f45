// What a person has chosen. None of it can change a speck's path.
import ./viewpoint { Outlook }

pub table Pace | label: Str | months_a_second: F64 {
  slow         | "Slow"     | 0.125
  steady       | "Steady"   | 0.5
  fast         | "Fast"     | 3.0
}

pub table Subject | label: Str {
  dust            | "Dust and paths"
  atlas           | "Atlas of harbors"
}

pub data Settings {
  subject: Subject = :dust,
  outlook: Outlook = :stars,
  is_widened: Bool = true,
  pace: Pace = :steady,
  is_paused: Bool = false,
  is_surveying: Bool = true,
}

pub fn Settings.months_a_second(self) -> F64 {
  if @is_paused { 0.0 } else { @pace.months_a_second }
}
