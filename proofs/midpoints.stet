// The proof that `encode` puts a magnitude between the midpoints on either side of its result.
//
// It works with a magnitude's place, which is its binade and its fraction read as one fixed-point
// number. Places are in the same order as values, and rounding only has to cut bits off them.

part of tapered

spec fn Unrounded.place(self) -> Int { (@binade << wide_point) + @fraction }

spec fn Format.place(self, word: Int) -> Int {
  require 0 < word < 1 << 31

  @origin() + level(u32(word)) * (1 << (Int(@exponent_bits) + wide_point - point))
}

// The place of 2^scale.
spec fn Format.origin(self) -> Int { @scale * (1 << wide_point) }

// The distance between the words of two neighbors.
spec fn Format.step(self) -> Int { 1 << @unused_bits() }

spec fn Format.is_positive(self, word: Int) -> Bool { 0 < word < 1 << 31 and @holds(i32(word)) }

// Whether a word and the one above it are both positive numbers.
spec fn Format.has_next(self, word: Int) -> Bool { @is_positive(word) and word + @step() < 1 << 31 }

// The bits that are left after a run and its closing bit.
spec fn Format.room(self, run: Int) -> Int {
  (Int(@width) - 3 - max(run, -run - 1)).clamp(0, point)
}

// The next number's place is 2^gap_bits above this one's.
spec fn Format.gap_bits(self, word: Int) -> Int {
  require 0 < word < 1 << 31
  claim 30 <= result <= 64

  wide_point + Int(@exponent_bits) - @room(level(u32(word)) >> point)
}

// How far a midpoint's place is above the lower number's. Within a binade, that's half of the gap.
spec fn midpoint_offset(gap_bits: Int) -> Int {
  require 30 <= gap_bits <= 64
  claim 0 < result < 1 << gap_bits

  if gap_bits <= wide_point { return 1 << (gap_bits - 1) }
  binades = 1 << (gap_bits - wide_point)
  ((binades - 1) << wide_point) + (1 << (wide_point - binades))
}

// The place of the value that's halfway from a word's to the next one's.
spec fn Format.midpoint(self, word: Int) -> Int {
  require 0 < word < 1 << 31

  @place(word) + midpoint_offset(@gap_bits(word))
}

spec fn Format.is_even(self, word: Int) -> Bool { ((word >> @unused_bits()) & 1) == 0 }

spec fn Format.is_between_midpoints(self, word: Int, place: Int) -> Bool {
  opaque

  below = word - @step()
  tie = Int(@is_even(word))
  (not @has_next(word) or place < @midpoint(word) + tie)
    and (not @has_next(below) or @midpoint(below) - tie < place)
}

// The lowest word that has a run.
spec fn first_word(run: Int) -> Int {
  require -30 <= run <= 29

  if run < 0 { 1 << (30 + run) } else { (1 << 31) - (1 << (30 - run)) }
}

// The level rises evenly through the words of a run, up to the first one of the next.
proof fn level_in_run(run: Int, offset: Int, word: u32) {
  spec extra_run = max(run, -run - 1)

  require -30 <= run <= 29,
    0 <= offset <= 1 << (point - extra_run),
    word == first_word(run) + offset

  claim 0 < word < 1 << 31
  claim level(word) == (run << point) + (offset << extra_run)

  cases run
}

proof fn word_is_in_its_run(word: u32) {
  require 0 < word < (1 << 31) - 1

  spec run = level(word) >> point
  claim -30 <= run <= 29 by bits
  claim 0 <= word - first_word(run) < 1 << (point - max(run, -run - 1)) by bits
}

proof fn next_level(format: Format, word: u32) {
  require format.has_next(word)

  spec run = level(word) >> point
  spec cut = point - format.room(run)
  claim level(u32(word + format.step())) == level(word) + (1 << cut)
  claim low_bits(level(word), cut) == 0

  extra_run = max(run, -run - 1)
  word_is_in_its_run(word)
  offset = word - first_word(run)
  prove cut == format.unused_bits() + extra_run by bits
  prove offset + format.step() <= 1 << (point - extra_run) by bits
  prove low_bits(level(word), cut) == 0 by bits
  prove (offset + format.step()) << extra_run == (offset << extra_run) + (1 << cut) by {
    cases extra_run
  }

  level_in_run(run, offset, word)
  level_in_run(run, offset + format.step(), u32(word + format.step()))
}

proof fn truncating_keeps_level(format: Format, run: Int, tail: u64, body: Int, pattern: Int) {
  spec extra_run = max(run, -run - 1)

  require extra_run <= Int(format.width) - 3
  require Int(u64.wrap(body) >> 33) == first_word(run) + (Int(tail >> 35) >> extra_run)
  require pattern == Int(u64.wrap(body) >> (65 - Int(format.width)))

  claim format.has_next(pattern * format.step())
  claim level(u32(pattern * format.step())) == kept_level(run, tail, format.room(run))

  unused = format.unused_bits()
  offset = ((Int(tail >> 35) >> extra_run) >> unused) << unused

  prove 0 <= offset and offset + format.step() <= 1 << (point - extra_run) by bits
  prove ((first_word(run) + (Int(tail >> 35) >> extra_run)) >> unused) << unused
    == first_word(run) + offset

  prove (run << point) + (offset << extra_run) == kept_level(run, tail, format.room(run))

  prove format.has_next(first_word(run) + offset)
  level_in_run(run, offset, u32(pattern * format.step()))
}

proof fn next_place(format: Format, word: Int) {
  require format.has_next(word)
  claim format.is_positive(word + format.step())
  claim format.place(word + format.step()) == format.place(word) + (1 << format.gap_bits(word))
  claim low_bits(format.place(word) - format.origin(), format.gap_bits(word)) == 0

  next_level(format, u32(word))
  level_is_shifted(
    level(u32(word)),
    point - format.room(level(u32(word)) >> point),
    Int(format.exponent_bits) + wide_point - point,
  )
}

proof fn level_is_shifted(level: Int, cut: Int, shift: Int) {
  require level.abs() < 1 << 35, 0 <= cut <= point, 30 <= shift <= 35, low_bits(level, cut) == 0
  claim low_bits(level * (1 << shift), cut + shift) == 0 by { cases shift }
  claim (1 << cut) * (1 << shift) == 1 << (cut + shift)
}

// A place that's out of range is beyond the first or the last midpoint.
proof fn ends_are_nearest(format: Format, exact: Unrounded) {
  spec run = format.run_of(exact.binade)

  require max(run, -run - 1) > Int(format.width) - 3

  claim format.is_between_midpoints(
    if run < 0 { format.smallest().word } else { format.largest().word },
    exact.place(),
  )

  low = Int(format.smallest().word)
  high = Int(format.largest().word)
  prove low == format.step() and high == (1 << 31) - format.step()
  prove format.has_next(low) and format.has_next(high - format.step())
  prove level(u32(low)) == (2 - Int(format.width)) << point
  prove level(u32(high)) == (Int(format.width) - 2) << point by { cases format.width }
  prove if run < 0 {
    exact.place() < format.place(low)
  } else {
    exact.place() >= format.place(high)
  }

  next_place(format, high - format.step())
}

// What a tail loses is how far its place is above that of the bits that it keeps.
proof fn tail_is_split(exact: Unrounded, exponent_bits: Int, room: Int, tail: u64) {
  require 0 <= exponent_bits <= max_exponent_bits,
    0 <= room <= point,
    tail == exact.tail(exponent_bits)

  spec gap_bits = wide_point + exponent_bits - room
  spec run = exact.binade >> exponent_bits
  spec kept = kept_level(run, tail, room) * (1 << (exponent_bits + wide_point - point))
  claim 0 <= exact.place() - kept < 1 << gap_bits
  claim tail <<% room == (exact.place() - kept) * (1 << (64 - gap_bits))

  rest = exact.place() - run * (1 << (wide_point + exponent_bits))
  prove tail == rest * (1 << (max_exponent_bits - exponent_bits))
  tail_loses_low_bits(tail, room)
}

proof fn tail_loses_low_bits(tail: u64, room: Int) {
  require 0 <= room <= point

  spec kept = (Int(tail >> (64 - point)) >> (point - room)) << (point - room)
  claim tail <<% room == (tail - kept * (1 << (64 - point))) * (1 << room)
}

// The level that has just the first `room` bits of a tail.
spec fn kept_level(run: Int, tail: u64, room: Int) -> Int {
  require 0 <= room <= point

  (run << point) + ((Int(tail >> (64 - point)) >> (point - room)) << (point - room))
}

proof fn midpoint_is_in_table(gap_bits: Int, offset: Int, lost: u64, is_odd: Bool) {
  require 30 <= gap_bits <= 64, lost == offset * (1 << (64 - gap_bits))
  claim (lost > midpoints[max(gap_bits - wide_point, 0)] - u64(Int(is_odd)))
    == (offset > midpoint_offset(gap_bits) - Int(is_odd))
}

// A place goes to the word at or below it, or to the next one if it's past their midpoint.
proof fn nearer_neighbor(format: Format, below: Int, place: Int, word: Int) {
  require format.has_next(below)
  require 0 <= place - format.place(below) < 1 << format.gap_bits(below)
  require word
    == below
      + if place > format.midpoint(below) - Int(not format.is_even(below)) {
        format.step()
      } else {
        0
      }

  claim format.is_between_midpoints(word, place)

  next_place(format, below)
  if format.has_next(below - format.step()) { next_place(format, below - format.step()) }
  prove format.is_even(below + format.step()) != format.is_even(below)
}

proof fn rounding_up_is_right(format: Format, exact: Unrounded, below: Int, goes_up: Bool) {
  require format.lowest_binade() <= exact.binade <= format.highest_binade()

  spec exponent_bits = Int(format.exponent_bits)
  spec unscaled = Unrounded { ..exact, binade: exact.binade - format.scale }
  spec run = format.run_of(exact.binade)
  spec room = format.room(run)
  spec tail = unscaled.tail(exponent_bits)

  require format.has_next(below * format.step())
  require level(u32(below * format.step())) == kept_level(run, tail, room)
  require goes_up == (tail <<% room > midpoints[max(exponent_bits - room, 0)] - u64(below & 1))

  claim format.is_between_midpoints((below + Int(goes_up)) * format.step(), exact.place())

  word = below * format.step()
  prove format.is_even(word) == ((below & 1) == 0)
  tail_is_split(unscaled, exponent_bits, room, tail)
  midpoint_is_in_table(
    format.gap_bits(word),
    exact.place() - format.place(word),
    tail <<% room,
    (below & 1) == 1,
  )
  nearer_neighbor(format, word, exact.place(), (below + Int(goes_up)) * format.step())
}
