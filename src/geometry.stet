// A core as it lies on the bench, cut into sections, and the ways to name a point in it.
// Every length is a whole number of tenths of a millimeter, so sums and comparisons are exact.
import json { Json }
import ./names { Name }

pub type Meters = Decimal(4)
pub type Centimeters = Decimal(2)

// The limits in this module are far beyond any real core, and keep the arithmetic in range.
pub type Depth = Meters where -100_000 <= it <= 100_000
pub type DrilledDepth = Meters where 0 <= it <= 100_000
pub type SectionLength = Centimeters where 0 < it <= 1_000
pub type Offset = Centimeters where 0 <= it <= 1_000
pub type SectionNumber = Int where 1 <= it <= 100
pub type CoreNumber = Int where 1 <= it <= max_core_number

pub const max_core_number = 1_000_000

// A distance from the top of a core, through its sections laid end to end.
pub type Position = Meters where 0 <= it <= 1_000

pub data CoreId { hole: Name, core: CoreNumber }
pub CoreId is Ordered, Json

pub fn CoreId.label(self) -> Text { "{@hole}-{@core}" }

// A place in a core, as a technician records it: a section, and an offset from that one's top.
pub data Point { section: SectionNumber, offset: Offset }
pub Point is Ordered
pub Point is Json { offset as "offset_cm" }

// The top of any section but the first is the same point as the bottom of the one above.
pub spec fn Point.is_top_of_later_section(self) -> Bool { @section > 1 and @offset == 0 }

pub type SectionLengths = List<SectionLength>
  where 1 <= it.size <= 100, "must have 1 to 100 sections"

// `top` is the driller's depth of the core's top, below the seabed.
pub data Core { top: DrilledDepth, sections: SectionLengths }

pub fn Core.has(self, point: Point) -> Bool {
  point.section <= @sections.size and point.offset <= @sections[point.section - 1]
}

// This is the earlier core, with nothing changed above that one's bottom. Its last section may be
// longer, and more may follow.
pub fn Core.extends(self, earlier: Core) -> Bool {
  claim result == @keeps_points_of(earlier)

  last = earlier.sections.size - 1
  proof if @keeps_points_of(earlier) {
    section_is_kept(earlier, self, last)
    prove every i in 0..last { @sections[i] == earlier.sections[i] } by {
      section_is_kept(earlier, self, i)
    }
  }

  @top == earlier.top
    and @sections.size > last
    and @sections[..last] == earlier.sections[..last]
    and @sections[last] >= earlier.sections[last]
}

// Each point of the earlier core is still there, at the same drilled depth.
pub spec fn Core.keeps_points_of(self, earlier: Core) -> Bool {
  @top == earlier.top and every point: Point {
    if earlier.has(point) {
      @has(point) and @position_of(point) == earlier.position_of(point)
    }
  }
}

// If no point is lost or moved, no section is shorter, and only the last can be longer.
proof fn section_is_kept(earlier: Core, later: Core, i: Size) {
  require later.keeps_points_of(earlier), i < earlier.sections.size
  claim i < later.sections.size and later.sections[i] >= earlier.sections[i]
  claim if i + 1 < earlier.sections.size { later.sections[i] == earlier.sections[i] }

  spec bottom = Point { section: i + 1, offset: earlier.sections[i] }
  prove later.has(bottom) and later.position_of(bottom) == earlier.position_of(bottom)
  if i + 1 < earlier.sections.size {
    spec next = Point { section: i + 2, offset: 0 }
    prove later.has(next) and later.position_of(next) == earlier.position_of(next)
  }
}

// The length of the first `count` sections, in tenths of a millimeter.
spec fn Core.units_in(self, count: Int) -> Int {
  @sections[..count.clamp(0, @sections.size)].sum(length => length.units)
}

fn Core.length_of(self, count: Size) -> Position {
  require count <= @sections.size
  claim result.units == @units_in(count)

  Meters.units(@sections[..count].sum(length => length.units))
}

pub fn Core.length(self) -> Position { @length_of(@sections.size) }

pub fn Core.position_of(self, point: Point) -> Position {
  require @has(point)
  claim result.units == @units_in(point.section - 1) + point.offset.units

  @length_of(point.section - 1) + Meters.units(point.offset.units)
}

// Where two sections meet, this returns the bottom of the upper one.
pub fn Core.point_at(self, position: Position) -> Point {
  require position <= @length()
  claim @has(result) and @position_of(result) == position
  claim not result.is_top_of_later_section()

  var left = Centimeters.units(position.units)
  for i, length in @sections {
    invariant left.units == position.units - @units_in(i) and left >= 0
    invariant i == 0 or left > 0

    if left <= length { return Point { section: i + 1, offset: left } }
    left -= length
  }

  panic("the sections add up to the core's length")
}

// A later section, or a greater offset in the same one, is never nearer the core's top.
pub proof fn positions_follow_points(core: Core, upper: Point, lower: Point) {
  require core.has(upper), core.has(lower)
  require upper.section < lower.section
    or (upper.section == lower.section and upper.offset <= lower.offset)
  claim core.position_of(upper) <= core.position_of(lower)
}

// Two points only share a position where sections meet.
pub proof fn points_only_meet_at_breaks(core: Core, a: Point, b: Point) {
  require core.has(a), core.has(b), core.position_of(a) == core.position_of(b)
  claim a == b or a.is_top_of_later_section() or b.is_top_of_later_section()
}
