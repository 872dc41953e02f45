// The record of every speck that has been released, and how many there are of each class. Other
// modules can change it only through these methods, so its rules hold whatever they do.
import ./history { Class, History, Sighting }
import ./orbit { Point }

pub data Entry { start: Point, history: History }

// A speck's number is its place in `entries`.
pub type Census { pub readonly entries: List<Entry>, counts: List<Int> }
  claim @counts.size == Class.all.size
  claim every class: Class { @counts[Int(class)] == count_of(@entries, class) }
  claim @counts.sum() == @entries.size

spec fn count_of(entries: [Entry], class: Class) -> Int {
  entries.count(entry => entry.history.class() == class)
}

pub fn Census.new() -> Census {
  claim result.released() == 0

  Census { entries: [], counts: List.filled(Class.all.size, 0) }
}

pub fn Census.released(self) -> Size {
  claim result == Class.all.sum(class => @count(class))

  @entries.size
}

pub fn Census.count(self, class: Class) -> Int {
  claim result == count_of(@entries, class)

  @counts[Int(class)]
}

pub fn Census.class_of(self, number: Size) -> Class { @entries[number].history.class() }

// Enters a new speck, and returns its number.
pub fn Census.release(edit self, start: Point) -> Size {
  claim result == old @released() and @released() == result + 1
  claim @entries[result].history.class() == :undecided and identical(@entries[result].start, start)
  claim @entries[result].history.sightings.is_empty()
  claim every other in 0..result { identical(@entries[other], (old @entries)[other]) }

  @entries.push(Entry { start, history: History() })
  @counts[Int(Class.undecided)] += 1
  @entries.size - 1
}

pub fn Census.note(edit self, number: Size, sighting: Sighting) {
  require number < @entries.size
  claim @released() == old @released()
  claim identical(@entries[number].start, old @entries[number].start)

  // Every kind of sighting is filed, and under that speck alone.
  claim @entries[number].history.sightings == old @entries[number].history.sightings + [sighting]
  claim every other in 0..@entries.size {
    other == number or identical(@entries[other], (old @entries)[other])
  }

  edit entry = @entries[number]
  @counts[Int(entry.history.class())] -= 1
  entry.history.note(sighting)
  @counts[Int(entry.history.class())] += 1
}
