// A plain version of the shadow's record and regions.stet, which the plain shadow and the plain
// driver each keep.

import ../../display { Area, Brightness, Content, Layout, Refusal }

pub type Region { pub readonly slot: Size, serial: Int }

Region is Equal

pub type OpenRegion { serial: Int, pub readonly area: Area, pub readonly content: Content }

pub type Configuration {
  pub brightness: Brightness = display.default_brightness,
  pub readonly layout: Layout = display.default_layout,
  pub readonly slots: List<OpenRegion?> = [],
  vacant_slots: List<Size> = [],
  next_serial: Int = 0,
  covered: [u64; display.max_rows] = [0; display.max_rows],
}

pub fn Configuration.new() -> Configuration { Configuration {} }

pub fn Configuration.reset(edit self) { self = Configuration { next_serial: @next_serial } }

pub fn Configuration.region_count(self) -> Int { @slots.size - @vacant_slots.size }

pub fn Configuration.set_layout(edit self, layout: Layout) fails Refusal {
  var columns_in_use: u64 = 0, below_layout: u64 = 0
  for row in @covered { columns_in_use |= row }
  for row in @covered[layout.rows..] { below_layout |= row }
  if below_layout != 0 or columns_in_use.bit_width() > layout.columns { fail :outside_layout }

  @layout = layout
}

pub fn Configuration.open(edit self, area: Area) -> Region fails Refusal {
  if not @layout.contains(area) { fail :outside_layout }
  columns = column_bits(area)
  if (@covered[area.row] & columns) != 0 { fail :overlap }

  region = Region { slot: @vacant_slots.pop() else @slots.size, serial: @next_serial }
  if region.slot == @slots.size { @slots.push(none) }
  @slots[region.slot] = OpenRegion { serial: region.serial, area, content: :blank }
  @covered[area.row] |= columns
  @next_serial += 1
  region
}

pub fn Configuration.close(edit self, region: Region) -> Area fails Refusal {
  area = (@find(region) else fail :unknown_region).area
  @covered[area.row] &= ~column_bits(area)
  @slots[region.slot] = none
  @vacant_slots.push(region.slot)
  area
}

pub fn Configuration.show(edit self, region: Region, content: Content) -> Area fails Refusal {
  edit found = @find(region) else fail :unknown_region
  if "{content}".size > found.area.width { fail :does_not_fit }

  found.content = content
  found.area
}

pub fn Configuration.add(edit self, region: Region, points: Int) -> (Int, Area) fails Refusal {
  :number(score) = @content(region) else fail :not_a_number
  total = score.checked_add(points) else fail :does_not_fit
  (total, @show(region, :number(total)))
}

pub fn Configuration.content(self, region: Region) -> Content fails Refusal {
  (@find(region) else fail :unknown_region).content
}

fn Configuration.find(self, region: Region) -> edit OpenRegion? {
  edit found = try (try @slots.get(region.slot))
  if found.serial == region.serial { found } else { none }
}

fn column_bits(area: Area) -> u64 { ((u64(1) << area.width) - 1) << area.column }
