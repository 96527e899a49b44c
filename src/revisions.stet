// The library's numbered revisions, in order.

// Numbers rise with time, and may skip. A revision's predecessor is the one before it in the list.
pub type Revision = Int where it >= 0

// A text that marks each revision whose title contains it, such as "[docs]".
pub type Marker = Text where not it.is_blank(), "can't be blank"

pub type Revisions {
  pub readonly numbers: List<Revision> = [],
  titles: Map<Revision, Text> = Map(),
  pub readonly markers: List<Marker>,
  // Each benchmark's search asks about its whole range, so titles are matched just once.
  marked: Set<Revision> = Set(),
}
  claim every i in 0..@numbers.size {
    every j in 0..i { @numbers[j] < @numbers[i] }
  }

  claim every number, _ in @titles { @numbers.has(number) }

  // No mark is stale.
  claim every number: Revision {
    @marked.has(number) == (@titles.get(number) is some(title) and has_marker(title, @markers))
  }

spec fn has_marker(title: Str, markers: [Marker]) -> Bool {
  any marker in markers { title.contains(marker) }
}

pub type ListError =
  | bad_line(Int)
  | gap(newest_known: Revision, oldest_listed: Revision)
  | earlier_gap(newest_listed: Revision, oldest_known: Revision)

pub ListError is Shown {
  fn text(self) -> LogLine {
    match self {
      :bad_line(number) => "line {number} doesn't begin with a revision's number"
      :gap(known, listed) => "it begins at {listed}, so revisions after {known} may be missing"
      :earlier_gap(listed, known) =>
        "it ends at {listed}, so revisions before {known} may be missing"
    }
  }
}

pub fn Revisions.new(markers: [Marker] = []) -> Revisions { Revisions { markers } }

// Adds the revisions of a listing, which has a line such as "1042 Inline the comparator" for each,
// in any order. Revisions that it leaves out are kept. Returns whether anything changed.
pub fn Revisions.merge(edit self, listing: Str) -> Bool {
  claim every number in old @numbers { @numbers.has(number) }
  claim @markers == old @markers

  // With a listed revision left out, the one before it would pass for a predecessor.
  claim if succeeds and parse(listing) returns listed {
    every entry in listed { @numbers.has(entry.0) }
  }

  // Nor does a number pass for a skipped one, unless a listing has really skipped it.
  claim if succeeds and parse(listing) returns listed {
    every number: Revision {
      if spans(@numbers, number) {
        spans(old @numbers, number) or spans(listed.map(entry => entry.0), number)
      }
    }
  }

  entries = parse(listing)

  // With revisions missing from the list, one that isn't a predecessor would pass for one.
  if @numbers.last() is some(known)
      and entries.first() is some((oldest, _))
      and oldest - 1 > known {
    fail ListError.gap(known, oldest)
  }

  if @numbers.first() is some(known)
      and entries.last() is some((newest, _))
      and newest < known - 1 {
    fail ListError.earlier_gap(newest, known)
  }

  var has_changed = false
  for (number, title) in entries {
    invariant every known in @numbers {
      (old @numbers).has(known) or any entry in entries { entry.0 == known }
    }

    if @titles.get(number) is some(known) and known == title { continue }
    @insert(number)
    @set_title(number, title)
    has_changed = true
  }

  has_changed
}

spec fn spans(numbers: [Revision], number: Revision) -> Bool {
  any older in numbers { older <= number } and any newer in numbers { newer >= number }
}

fn Revisions.insert(edit self, number: Revision) {
  claim every known in old @numbers { @numbers.has(known) }
  claim @numbers.has(number)
  claim every known in @numbers { known == number or (old @numbers).has(known) }

  at = @numbers.partition_point(known => known < number)
  if at == @numbers.size or @numbers[at] != number { @numbers.insert(at, number) }
}

fn Revisions.set_title(edit self, number: Revision, title: Str) {
  proved require @numbers.has(number)

  @titles[number] = title
  if @markers.any(marker => title.contains(marker)) {
    @marked.add(number)
  } else {
    _ = @marked.swap_remove(number)
  }
}

// Returns each line's number and title, oldest first.
fn parse(listing: Str) -> List<(Revision, Text)> {
  var entries = List<(Revision, Text)>()
  for index, line in listing.lines() {
    digits = line.words().first() else continue
    number = parse_number(digits) else fail ListError.bad_line(index + 1)
    entries.push((number, line.trim().trim_prefix(digits).trim()))
  }

  entries.sort_by_int(((number, _)) => number)
  entries
}

fn parse_number(digits: Str) -> Revision? { Revision.of(try digits.parse_digits(10)) }

// Returns the revisions that are after `older` and before `newer`.
pub fn Revisions.between(self, older: Revision, newer: Revision) -> [Revision] {
  claim every number in result { older < number < newer }
  claim every number in result { @numbers.has(number) }
  claim every number in @numbers {
    if older < number < newer { result.has(number) }
  }

  later = @numbers[@numbers.partition_point(number => number <= older)..]
  later[..later.partition_point(number => number < newer)]
}

pub fn Revisions.before(self, newer: Revision) -> [Revision] {
  claim every number in result { number < newer and @numbers.has(number) }
  claim every number in @numbers { number >= newer or result.has(number) }

  @numbers[..@numbers.partition_point(number => number < newer)]
}

// Returns none for the oldest revision, and for one that isn't listed.
pub fn Revisions.predecessor(self, number: Revision) -> Revision? {
  claim every at in 1..@numbers.size {
    if @numbers[at] == number { result == @numbers[at - 1] }
  }

  at = @numbers.partition_point(known => known < number)
  if 0 < at < @numbers.size and @numbers[at] == number { @numbers[at - 1] } else { none }
}

// Returns "" for a revision that has no title.
pub fn Revisions.title(self, number: Revision) -> Str { @titles.get(number) else "" }

pub fn Revisions.is_marked(self, number: Revision) -> Bool {
  claim result == (@titles.get(number) is some(title) and has_marker(title, @markers))
  claim if @markers.is_empty() { not result }

  @marked.has(number)
}

// Returns a listing that `merge` reads.
pub fn Revisions.listing(self) -> Text {
  var listing = ""
  for number in @numbers { listing.add("{number} {@title(number)}\n") }
  listing
}
