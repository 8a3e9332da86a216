// The row of slots that items rest in, and where each slot lies as the row shifts.
//
// The large slots are always together. The others are the side slots, and a pattern's shift is how
// many of those come before the large ones:
//
//     shift 0   L L M S S    the start of the strip
//     shift 1   S L L M S    the usual shift
//     shift 2   S M L L S
//     shift 3   S S M L L    the end of the strip

// The largest length or count. A strip's length is one times the other, and has to fit in an Int.
pub const limit = 1_000_000_000

pub type Count = Int where 0 <= it <= limit
pub type Gap = Int where 0 <= it <= limit
pub type Length = Int where 1 <= it <= limit

// How many slots there are of each size, and how wide they are.
pub data Pattern {
  large_count: Count,
  large_width: Length,
  medium_count: Count,
  medium_width: Length,

  // The first medium slot is this much wider than the rest, which lets them share an odd width.
  medium_extra: Int where 0 <= it <= 1,
  small_count: Int where 0 <= it <= 2,
  small_width: Length,
  gap: Gap,
} where small_width <= medium_width and medium_width + medium_extra <= large_width

pub fn Pattern.slot_count(self) -> Int { @large_count + @side_count() }

internal fn Pattern.side_count(self) -> Int { @medium_count + @small_count }

// The width of all the slots and the gaps between them.
pub spec fn Pattern.width(self) -> Int {
  @large_count * @large_width
    + @medium_count * @medium_width
    + min(@medium_count, @medium_extra)
    + @small_count * @small_width
    + (@slot_count() - 1) * @gap
}

// Whether the sizes that are in use can be told apart, so that only large slots show all of an
// item.
pub spec fn Pattern.has_distinct_sizes(self) -> Bool {
  (@small_count == 0 or @small_width < @large_width)
    and (@medium_count == 0
      or @small_width < @medium_width <= @medium_width + @medium_extra < @large_width)
}

// Each medium slot has a rest where it crosses the large ones, and the strip only moves by the
// difference in their widths. So there are at most two, and at most one that's just a unit short,
// unless the sizes are too close for one slot to give way for all the others.
pub spec fn Pattern.has_few_mediums(self) -> Bool {
  @medium_count <= 1
    or (@medium_count == 2 and @medium_width < @large_width - 1)
    or @large_width - @small_width <= @medium_count
}

// Whether the large width is an even share of the room, rounded up. The medium slots make up for
// the rounding, either by a unit each or in one slot, by at most a unit for each large one.
pub spec fn Pattern.is_even_share(self) -> Bool {
  short_by = @large_width - @medium_width
  @medium_count == 0
    or (@medium_extra == 0 and (short_by == 1 or (@medium_count == 1 and short_by <= @large_count)))
}

// Whether the medium slots are within a range, apart from what can't be divided among the large
// ones.
pub spec fn Pattern.mediums_are_about(self, narrowest: Int, widest: Int) -> Bool {
  total = @medium_count * @medium_width + @medium_extra
  @medium_count * narrowest - @large_count < total < @medium_count * widest + @large_count
}

// The shift away from the strip's ends. It puts a sliver at each edge, or a lone one on the right.
internal fn Pattern.usual_shift(self) -> Int {
  if @small_count == 2 { 1 + @medium_count / 2 } else { 0 }
}

// Returns the left edge of a slot. Slot 0 is at the container's left edge, and the row goes on as
// slivers beyond both edges, which is where hidden items wait.
internal fn Pattern.edge(self, shift: Count, slot: Int) -> Int {
  require -limit <= slot <= limit, shift <= @side_count()
  claim never panics
  claim -2 * limit * limit <= result <= 2 * limit * limit
  claim if slot == 0 { result == 0 }
  claim if slot == @slot_count() { result == @width() + @gap }

  // The first slot to cross to the left is a sliver, then the medium ones, then the other sliver.
  leading_slivers = max(min(shift, min(@small_count, 1)), shift - @medium_count)

  // These count the slots of each size between slot 0 and this one.
  larges = (slot - shift).clamp(0, @large_count)
  mediums = (slot - leading_slivers).clamp(0, @large_count + @medium_count) - larges
  slivers = slot - larges - mediums

  larges * @large_width
    + mediums * @medium_width
    + min(mediums, @medium_extra)
    + slivers * @small_width
    + slot * @gap
}

internal proof fn slot_has_its_width(pattern: Pattern, shift: Count, slot: Int) {
  require -limit <= slot < limit, shift <= pattern.side_count()

  spec width = pattern.edge(shift, slot + 1) - pattern.edge(shift, slot) - pattern.gap
  claim pattern.small_width <= width <= pattern.large_width
  claim if shift <= slot < shift + pattern.large_count { width == pattern.large_width }
  claim if slot == 0 and shift > 0 and pattern.small_count > 0 { width == pattern.small_width }
  claim if slot == pattern.slot_count() - 1
      and shift <= pattern.usual_shift()
      and pattern.small_count > 0 {
    width == pattern.small_width
  }
}

// A sliver comes first if any side slot is before the large ones, and the other one joins it last.
// The medium slots are next to the large ones, and the first of them has any odd unit.
internal spec fn Pattern.slot_width(self, shift: Int, slot: Int) -> Int {
  slivers_before = if shift == @side_count() {
    @small_count
  } else {
    min(shift, min(@small_count, 1))
  }

  first_medium = if slivers_before < shift { slivers_before } else { shift + @large_count }

  if shift <= slot < shift + @large_count {
    @large_width
  } else if slivers_before <= slot < slivers_before + @large_count + @medium_count {
    @medium_width + if slot == first_medium { @medium_extra } else { 0 }
  } else {
    @small_width
  }
}

internal proof fn slots_are_in_order(pattern: Pattern, shift: Count, slot: Int) {
  require -limit <= slot < limit, shift <= pattern.side_count()
  claim pattern.edge(shift, slot + 1) - pattern.edge(shift, slot) - pattern.gap
    == pattern.slot_width(shift, slot)
}

internal proof fn slots_lie_within_the_row(pattern: Pattern, shift: Count, slot: Count) {
  require slot < pattern.slot_count() <= limit, shift <= pattern.side_count()
  claim pattern.edge(shift, slot) >= 0
  claim pattern.edge(shift, slot + 1) - pattern.gap <= pattern.width()
}

internal proof fn hidden_slots_are_slivers(pattern: Pattern, shift: Count, beyond: Count) {
  require pattern.slot_count() + beyond <= limit, shift <= pattern.side_count()
  claim pattern.edge(shift, pattern.slot_count() + beyond)
    == pattern.width() + pattern.gap + beyond * (pattern.small_width + pattern.gap)
}

internal proof fn shifting_moves_edges_left(pattern: Pattern, shift: Count, slot: Int) {
  require -limit <= slot <= limit, shift < pattern.side_count() <= limit
  claim 0 <= pattern.edge(shift, slot) - pattern.edge(shift + 1, slot) <= pattern.large_width
}
