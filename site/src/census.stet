// The record of every speck that has been released, and how many there are of each class. Other
// modules can change it only through these methods, so its rules hold whatever they do.
import ./history { Class, History, Outset, Sighting }
import ./orbit { Point }

// The atlas has a sheet for dust that was set down gently, and one for dust that was given a push.
pub type Sheet = gentle | flicked

pub data Entry { start: Point, sheet: Sheet, history: History }

// A speck's number is its place in `entries`. `sheets` has the numbers of each sheet's specks.
pub type Census { pub readonly entries: List<Entry>, counts: List<Int>, sheets: List<List<Size>> }
  claim @counts.size == Class.all.size
  claim every class: Class { @counts[Int(class)] == count_of(@entries, class) }
  claim @counts.sum() == @entries.size
  claim @sheets.size == Sheet.all.size
  claim every sheet: Sheet { lists_sheet(@sheets[Int(sheet)], @entries, sheet) }

pub spec fn count_of(entries: [Entry], class: Class) -> Int {
  entries.count(entry => entry.history.class() == class)
}

pub proof fn counts_add_up(entries: [Entry]) {
  claim Class.all.sum(class => count_of(entries, class)) == entries.size

  if entries.size > 0 { counts_add_up(entries[..entries.size - 1]) }
}

// These are all of the sheet's specks and no others, once each and in the order of their release.
spec fn lists_sheet(numbers: [Size], entries: [Entry], sheet: Sheet) -> Bool {
  (every number in numbers { number < entries.size and entries[number].sheet == sheet })
    and (every number in 0..entries.size { entries[number].sheet != sheet or numbers.has(number) })
    and every place in 1..numbers.size { numbers[place - 1] < numbers[place] }
}

pub fn Census.new() -> Census {
  claim result.released() == 0

  Census {
    entries: [],
    counts: List.filled(Class.all.size, 0),
    sheets: List.filled(Sheet.all.size, []),
  }
}

pub fn Census.released(self) -> Size {
  claim result == Class.all.sum(class => @count(class))

  @entries.size
}

pub fn Census.count(self, class: Class) -> Int {
  claim result == count_of(@entries, class)

  @counts[Int(class)]
}

pub fn Census.class_of(self, number: Size) -> Class { @entries[number].history.class() }

// The numbers of the specks that paint a sheet.
pub fn Census.on_sheet(self, sheet: Sheet) -> [Size] {
  claim lists_sheet(result, @entries, sheet)

  @sheets[Int(sheet)]
}

// Enters a new speck, and returns its number.
pub fn Census.release(edit self, start: Point, sheet: Sheet, outset: Outset) -> Size {
  claim result == old @released() and @released() == result + 1
  claim @entries[result].history.class() == :undecided and identical(@entries[result].start, start)
  claim @entries[result].history.sightings.is_empty() and @entries[result].sheet == sheet
  claim @entries[result].history.outset == outset
  claim every other in 0..result { identical(@entries[other], (old @entries)[other]) }

  @sheets[Int(sheet)].push(@entries.size)
  @entries.push(Entry { start, sheet, history: History(outset) })
  @counts[Int(Class.undecided)] += 1
  @entries.size - 1
}

pub fn Census.note(edit self, number: Size, sighting: Sighting) {
  require number < @entries.size
  claim @released() == old @released()
  claim identical(@entries[number].start, old @entries[number].start)
  claim @entries[number].sheet == old @entries[number].sheet
  claim @entries[number].history.outset == old @entries[number].history.outset

  // Every kind of sighting is filed, and under that speck alone.
  claim @entries[number].history.sightings == old @entries[number].history.sightings + [sighting]
  claim every other in 0..@entries.size {
    other == number or identical(@entries[other], (old @entries)[other])
  }

  edit entry = @entries[number]
  @counts[Int(entry.history.class())] -= 1
  entry.history.note(sighting)
  @counts[Int(entry.history.class())] += 1
}
