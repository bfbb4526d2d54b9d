// How a board should be set, and the rules for changing that.
//
// The shadow keeps one as its record, and the simulated driver keeps another as its memory. A
// setting overwrites the one before it, and a closed region's slot is reused, so nothing here grows
// with the number of calls.

import ./display { Area, Brightness, Content, Layout, Refusal, Width }

// Refers to an open region. No serial is given out twice, so once the region has been closed, its
// handle finds nothing, even after another region has taken the slot.
pub type Region { internal readonly slot: Size, serial: Int }

Region is Equal

pub type OpenRegion { serial: Int, pub readonly area: Area, pub readonly content: Content }

pub type Configuration {
  pub brightness: Brightness = display.default_brightness,
  pub readonly layout: Layout = display.default_layout,
  pub readonly slots: List<OpenRegion?> = [],
  vacant_slots: List<Size> = [],
  next_serial: Int = 0,
  // For each row, a bit for each column that an open region covers.
  covered: [u64; display.max_rows] = [0; display.max_rows],
}
  // A vacant slot is empty and is listed once, so a new region never displaces an open one.
  claim every slot in @vacant_slots { slot < @slots.size and @slots[slot] is none }
  claim every i in 0..@vacant_slots.size {
    every j in 0..i { @vacant_slots[i] != @vacant_slots[j] }
  }
  claim every occupant in @slots {
    if occupant is some(open) { open.serial < @next_serial }
  }

pub fn Configuration.new() -> Configuration { Configuration {} }

// Goes back to how a board is after a reset. The handles of earlier regions find nothing.
pub fn Configuration.reset(edit self) { self = Configuration { next_serial: @next_serial } }

pub fn Configuration.region_count(self) -> Int { @slots.size - @vacant_slots.size }

pub fn Configuration.set_layout(edit self, layout: Layout) fails Refusal {
  claim if fails { identical(self, old self) }
  claim identical(@slots, old @slots) and @next_serial == old @next_serial

  var columns_in_use: u64 = 0, below_layout: u64 = 0
  for row in @covered { columns_in_use |= row }
  for row in @covered[layout.rows..] { below_layout |= row }
  if below_layout != 0 or columns_in_use.bit_width() > layout.columns { fail :outside_layout }

  @layout = layout
}

// Opens a blank region.
pub inline fn Configuration.open(edit self, area: Area) -> Region fails Refusal {
  claim if fails { identical(self, old self) }
  claim if succeeds { @shows(result, :blank) and @leaves_others(old self, result) }
  claim if succeeds {
    (old self).find(result) is none and not (old self).has_expired(result)
  }

  if not @layout.contains(area) { fail :outside_layout }
  columns = column_bits(area)
  if (@covered[area.row] & columns) != 0 { fail :overlap }

  region = Region { slot: @vacant_slots.pop() else @slots.size, serial: @next_serial }
  if region.slot == @slots.size { @slots.push(none) }
  @slots[region.slot] = OpenRegion { serial: region.serial, area, content: :blank }
  @covered[area.row] |= columns
  @next_serial += 1
  region
}

// Closes a region, and returns where it was.
pub inline fn Configuration.close(edit self, region: Region) -> Area fails Refusal {
  claim if fails { identical(self, old self) }
  claim fails == ((old self).find(region) is none)
  claim if succeeds { @has_expired(region) and @leaves_others(old self, region) }

  area = (@find(region) else fail :unknown_region).area
  @covered[area.row] &= ~column_bits(area)
  @slots[region.slot] = none
  @vacant_slots.push(region.slot)
  area
}

// Replaces what a region shows, and returns where it is.
pub inline fn Configuration.show(edit self, region: Region, content: Content) -> Area
    fails Refusal {
  claim if fails { identical(self, old self) }
  claim succeeds == ((old self).find(region) is some(open) and content.fits(open.area.width))
  claim if succeeds { @shows(region, content) and @leaves_others(old self, region) }

  edit found = @find(region) else fail :unknown_region
  if not content.fits(found.area.width) { fail :does_not_fit }

  found.content = content
  found.area
}

// Adds to the number that a region shows, and returns the new number and where it is.
pub inline fn Configuration.add(edit self, region: Region, points: Int) -> (Int, Area)
    fails Refusal {
  claim if fails { identical(self, old self) }
  claim if succeeds {
    (old self).find(region) is some(open)
      and open.content is :number(score)
      and result.0 == score + points
  }

  claim if succeeds {
    @shows(region, :number(result.0)) and @leaves_others(old self, region)
  }

  :number(score) = @content(region) else fail :not_a_number
  total = score.checked_add(points) else fail :does_not_fit
  (total, @show(region, :number(total)))
}

pub inline fn Configuration.content(self, region: Region) -> Content fails Refusal {
  claim if succeeds { @shows(region, result) } else { @find(region) is none }

  (@find(region) else fail :unknown_region).content
}

inline fn Configuration.find(self, region: Region) -> edit OpenRegion? {
  edit found = try (try @slots.get(region.slot))
  if found.serial == region.serial { found } else { none }
}

// Returns a bit for each column that the area covers. The area has to be on the board.
fn column_bits(area: Area) -> u64 { ((u64(1) << area.width) - 1) << area.column }

pub spec fn Configuration.shows(self, region: Region, content: Content) -> Bool {
  @find(region) is some(open) and open.content == content
}

// Whether a handle's serial has been used up, so that no region can be opened under it again.
pub spec fn Configuration.has_expired(self, region: Region) -> Bool {
  @find(region) is none and region.serial < @next_serial
}

// Whether every handle but one finds what it found before, and no serial has become free again.
pub spec fn Configuration.leaves_others(self, before: Configuration, changed: Region) -> Bool {
  @next_serial >= before.next_serial and every other: Region {
    other == changed or identical(@find(other), before.find(other))
  }
}
