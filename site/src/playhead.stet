// Which moment of a flight a person wants to see, and how that moves on.
import ./orbit { ticks_a_month }
import ./sky { Sky }

// How long a flight is so far. It `is_instant` if its speck was lost just where it was set down.
pub data Length { ticks: Size = 0, months: Size = 0, is_instant: Bool = false }

pub fn Length.of(watched: Sky, number: Size) -> Length {
  speck = watched.last_seen(number)
  Length {
    ticks: watched.ticks_of(number),
    months: speck.months_flown(),
    is_instant: watched.moon.is_lost(speck.start.at),
  }
}

// `at_end` keeps up with a speck that's still flying.
pub type State = at_end | playing | paused

// `ticks` is the time since the speck's release.
pub type Playhead {
  pub readonly state: State = :at_end,
  ticks: F64 = 0.0,
  length: Length = Length {},
}

pub fn Playhead.new() -> Playhead { Playhead {} }

// Lets a frame pass, in which the pace allows this many `months`.
pub fn Playhead.advance(edit self, length: Length, months: F64) {
  @length = length
  if @state == :playing { @ticks += months * F64(ticks_a_month) }
  if @state == :at_end or (@state == :playing and @ticks >= F64(length.ticks)) { @go_to_end() }
}

fn Playhead.go_to_end(edit self) { (@state, @ticks) = (:at_end, F64(@length.ticks)) }

pub fn Playhead.restart(edit self) { (@state, @ticks) = (:playing, 0.0) }

pub fn Playhead.toggle_pause(edit self) {
  @state = if @state == :paused { :playing } else { :paused }
}

// The tick to show. As with the sky, the picture is `lag` of a tick before it.
pub fn Playhead.tick(self) -> Size {
  if @length.is_instant { return @length.ticks }
  Size(@ticks.ceil().to_int() else panic("a playhead is never far from its flight"))
}

pub fn Playhead.lag(self) -> F64 { @ticks.ceil() - @ticks }

// The slider has a stop for each whole month, and one more if the flight ends between two.
pub fn Playhead.last_stop(self) -> Size {
  is_whole = @length.is_instant or @length.ticks == @length.months * ticks_a_month
  if is_whole { @length.months } else { @length.months + 1 }
}

pub fn Playhead.stop(self) -> Size {
  if @tick() == @length.ticks { @last_stop() } else { @tick() / ticks_a_month }
}

pub fn Playhead.go_to(edit self, stop: Size) {
  if stop >= @last_stop() { return @go_to_end() }
  (@state, @ticks) = (:paused, F64(stop * ticks_a_month))
}

pub fn Playhead.stop_in_words(self) -> Text {
  if @stop() == @last_stop() { "The end" } else { "Month {@stop().with_commas()}" }
}
