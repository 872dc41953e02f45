// Finds the speck that a person is asking about. It goes by the picture, in CSS pixels.
import shading { Vec2 }
import ./atlas
import ./census { Sheet }
import ./dots { Instant }
import ./lens { Lens }
import ./settings { Subject }
import ./sky { Sky }

const farthest_pick = 16

// Where a person tapped, and what was being shown.
pub data Question { at: Vec2, subject: Subject, sheet: Sheet }

pub fn Question.speck_in(self, shown: Sky, now: Instant, seen: Lens) -> Size? {
  if @subject == :dust {
    flying = shown.specks.filter(speck => speck.is_flying(shown.ticks))
    return nearest(
      @at,
      flying.map(speck => (speck.number, dots.head_of(speck, shown.moon, now, seen))),
    )
  }

  record = shown.census
  if atlas.speck_under(@at, @sheet, record, seen) is some(number) { return number }
  starts = record.on_sheet(@sheet)
    .map(number => (number, seen.project(record.entries[number].start.to_f32())))
  nearest(@at, starts)
}

// These are in the order of their release, so the earlier one wins a tie.
fn nearest(point: Vec2, drawn: [(Size, Vec2)]) -> Size? {
  (number, at) = try drawn.min_by(pair => (pair.1 - point).length())
  if (at - point).length() <= farthest_pick { number } else { none }
}
