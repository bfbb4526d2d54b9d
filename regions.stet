// The open regions of a board, what each one shows, and the rules for changing that.
//
// The shadow keeps one set in its record, and the simulated board keeps another. New content
// overwrites the old, and a closed region's slot is reused, so nothing here grows with the number
// of calls.

import ./display { Area, Content, Layout, OpenRegion, Refusal }
import ./state { placed }

// Refers to an open region. No serial is given out twice, so once the region has been closed, its
// handle finds nothing, even after another region has taken the slot. Each board number has serials
// of its own, so the same comparison refuses another board's handle.
pub type Region { internal readonly slot: Size, serial: Serial }

Region is Equal

type Serial = Int where it >= 0

const max_boards = 256

pub type BoardNumber = Int where 0 <= it < max_boards

// No handle has this serial, so one comparison says whether a slot holds a handle's region.
const vacant = -1

pub type Slot {
  serial: Int,
  // The smallest positive number that's too wide, which saves looking it up on each call.
  number_limit: u64,
  pub readonly content: Content,
  // An Area would take 24 bytes.
  row: SmallRow,
  column: SmallColumn,
  width: SmallWidth,
}
  // The stored limit is never stale, and the board can always draw the content.
  claim @number_limit == display.number_limit(Int(@width))
  claim @content.fits(Int(@width))
  claim Int(@column) + @width <= display.max_columns
  claim @serial >= vacant

type SmallRow = u8 where it < display.max_rows
type SmallColumn = u8 where it < display.max_columns
type SmallWidth = u8 where 1 <= it <= display.max_width

inline fn Slot.new(serial: Serial, area: Area) -> Slot {
  proved require area.column + area.width <= display.max_columns

  Slot {
    serial,
    number_limit: u64(display.number_limit(area.width)),
    content: :blank,
    row: u8(area.row),
    column: u8(area.column),
    width: u8(area.width),
  }
}

pub fn Slot.is_open(self) -> Bool { @serial != vacant }

pub fn Slot.area(self) -> Area {
  Area { row: Int(@row), column: Int(@column), width: Int(@width) }
}

inline fn Slot.has_room_for(self, content: Content) -> Bool {
  // A negative number wraps to one above any limit, and so takes the longer way.
  if content is :number(n) and u64.wrap(n) < @number_limit { return true }
  content.fits(Int(@width))
}

pub type Regions {
  pub readonly board_number: BoardNumber,
  pub readonly slots: List<Slot> = [],
  vacant_slots: List<Size> = [],
  next_serial: Serial,
  // For each row, a bit for each column that an open region covers.
  covered: [u64; display.max_rows] = [0; display.max_rows],
}
  // A vacant slot is empty and is listed once, so a new region never displaces an open one.
  claim every slot in @vacant_slots { slot < @slots.size and not @slots[slot].is_open() }
  claim every i in 0..@vacant_slots.size {
    every j in 0..i { @vacant_slots[i] != @vacant_slots[j] }
  }
  claim every slot in @slots { slot.serial < @next_serial }
  // Boards with different numbers share no serial.
  claim @next_serial % max_boards == @board_number
  claim every slot in @slots {
    not slot.is_open() or slot.serial % max_boards == @board_number
  }
  // Every vacant slot is listed, so the count is right.
  claim @slots.size - @vacant_slots.size == @slots.count(slot => slot.is_open())
  // No two open regions share a panel.
  claim every i in 0..@slots.size {
    every j in 0..@slots.size {
      if i != j and @slots[i].is_open() and @slots[j].is_open() {
        not @slots[i].area().overlaps(@slots[j].area())
      }
    }
  }
  // A panel's bit is set just while an open region covers it.
  claim every row in 0..display.max_rows {
    every column in 0..display.max_columns {
      has_bit(@covered[row], column) == @covers(row, column)
    }
  }

pub fn Regions.new(board_number: BoardNumber = 0) -> Regions {
  Regions { board_number, next_serial: board_number }
}

// Closes every region, and frees their memory. Their handles find nothing from then on.
pub fn Regions.clear(edit self) {
  (@slots, @vacant_slots) = ([], [])
  @covered.fill(0)
}

pub fn Regions.count(self) -> Int {
  claim result == @slots.count(slot => slot.is_open())

  @slots.size - @vacant_slots.size
}

// Refuses a new layout that would leave out part of a region. They're all inside the current one,
// so only a layout that shrinks needs a search.
pub fn Regions.check_layout(self, current: Layout, wanted: Layout) fails Refusal {
  claim if @is_inside(current) {
    if @is_inside(wanted) { succeeds } else { fails :outside_layout }
  }

  for row in wanted.rows..current.rows {
    invariant every slot in @slots { not slot.is_open() or not wanted.rows <= slot.row < row }

    proof has_a_bit_from(@covered[row], 0)
    if @covered[row] != 0 { fail :outside_layout }
  }

  if wanted.columns < current.columns {
    var columns_in_use: u64 = 0
    for row, columns in @covered {
      invariant every column in 0..64 {
        has_bit(columns_in_use, column) == any done in 0..row { has_bit(@covered[done], column) }
      }

      columns_in_use |= columns
    }

    proof has_a_bit_from(columns_in_use, wanted.columns)
    prove every slot in @slots {
      if slot.is_open() { has_bit(@covered[slot.row], slot.column + slot.width - 1) }
    }

    if columns_in_use.bit_width() > wanted.columns { fail :outside_layout }
  }
}

// Opens a blank region.
pub inline fn Regions.open(edit self, area: Area, layout: Layout) -> Region fails Refusal {
  claim if fails { identical(self, old self) }
  claim if succeeds { @shows(result, :blank) and @leaves_others(old self, result) }
  claim if succeeds {
    (old self).find(result) is none and not (old self).has_expired(result)
  }

  claim if not layout.contains(area) {
    fails :outside_layout
  } else if (old self).overlaps(area) {
    fails :overlap
  } else {
    succeeds and @find(result) is some(opened) and opened.area() == area
  }

  claim if succeeds {
    result.slot <= old @slots.size
      and (result.slot == old @slots.size or not (old @slots)[result.slot].is_open())
      and @view() == placed(old @view(), result.slot, OpenRegion { area, content: :blank })
  }

  // A slot is only added if all the others are in use.
  claim @slots.size == max(old @slots.size, @count())

  if not layout.contains(area) { fail :outside_layout }
  columns = column_bits(area)
  proof bits_find_overlaps(self, area)
  if (@covered[area.row] & columns) != 0 { fail :overlap }

  @covered[area.row] |= columns
  serial = @next_serial
  @next_serial += max_boards
  if @vacant_slots.pop() is some(slot) {
    @slots[slot] = Slot(serial, area)
    Region { slot, serial }
  } else {
    @slots.push(Slot(serial, area))
    Region { slot: @slots.size - 1, serial }
  }
}

pub inline fn Regions.close(edit self, region: Region) fails Refusal {
  claim if fails { identical(self, old self) }
  claim if (old self).find(region) is some(open) {
    // Its panels are free for another region.
    succeeds and not @overlaps(open.area())
  } else {
    fails :unknown_region
  }

  claim if succeeds { @has_expired(region) and @leaves_others(old self, region) }
  claim if succeeds { @view() == placed(old @view(), region.slot, none) }

  edit found = @find(region) else fail :unknown_region
  area = found.area()
  found.serial = vacant
  @covered[area.row] &= ~column_bits(area)
  @vacant_slots.push(region.slot)
}

// Replaces what a region shows.
pub inline fn Regions.show(edit self, region: Region, content: Content) fails Refusal {
  claim if fails { identical(self, old self) }
  claim if (old self).find(region) is some(open) {
    if content.fits(open.area().width) {
      succeeds and @find(region) is some(now) and now.area() == open.area()
    } else {
      fails :does_not_fit
    }
  } else {
    fails :unknown_region
  }

  claim if succeeds { @shows(region, content) and @leaves_others(old self, region) }
  claim if succeeds { @view() == placed(old @view(), region.slot, @lookup(region)) }

  edit found = @find(region) else fail :unknown_region
  if not found.has_room_for(content) { fail :does_not_fit }

  found.content = content
}

// Returns the number that a region shows plus some points. It may be too wide to show.
pub inline fn Regions.total(self, region: Region, points: Int) -> Int fails Refusal {
  :number(score) = @content(region) else fail :not_a_number
  score.checked_add(points) else fail :does_not_fit
}

// Adds to the number that a region shows, and returns the new number.
pub inline fn Regions.add(edit self, region: Region, points: Int) -> Int fails Refusal {
  claim if fails { identical(self, old self) }
  claim if (old self).find(region) is some(open) {
    if open.content is :number(score) {
      if Int.of(score + points) is some(sum) and Content.number(sum).fits(open.area().width) {
        succeeds and result == sum
      } else {
        fails :does_not_fit
      }
    } else {
      fails :not_a_number
    }
  } else {
    fails :unknown_region
  }

  claim if succeeds {
    @shows(region, :number(result)) and @leaves_others(old self, region)
  }

  claim if succeeds { @view() == placed(old @view(), region.slot, @lookup(region)) }

  total = @total(region, points)
  @show(region, :number(total))
  total
}

pub inline fn Regions.content(self, region: Region) -> Content fails Refusal {
  claim if @find(region) is some(open) {
    succeeds and result == open.content
  } else {
    fails :unknown_region
  }

  (@find(region) else fail :unknown_region).content
}

inline fn Regions.find(self, region: Region) -> edit Slot? {
  edit found = try @slots.get(region.slot)
  if found.serial == region.serial { found } else { none }
}

// Returns a bit for each column that the area covers. The area has to be on the board.
fn column_bits(area: Area) -> u64 {
  proved require area.column + area.width <= display.max_columns
  claim never panics
  claim every column in 0..64 { has_bit(result, column) == area.covers(area.row, column) }

  ((u64(1) << area.width) - 1) << area.column
}

proof fn bits_find_overlaps(regions: Regions, area: Area) {
  require area.column + area.width <= display.max_columns
  claim ((regions.covered[area.row] & column_bits(area)) != 0) == regions.overlaps(area)

  prove every slot in regions.slots {
    if slot.is_open() and slot.area().overlaps(area) {
      has_bit(regions.covered[area.row], max(Int(slot.column), area.column))
    }
  }
}

proof fn has_a_bit_from(word: u64, first: Int) {
  require 0 <= first <= 64
  claim (word.bit_width() > first) == any column in first..64 { has_bit(word, column) }
}

// These give what an edit would make of the regions, for claims that something does the same.
pub spec fn Regions.after_open(self, area: Area, layout: Layout) -> (Regions, Region)
    fails Refusal {
  var next = self
  region = next.open(area, layout)
  (next, region)
}

pub spec fn Regions.after_close(self, region: Region) -> Regions fails Refusal {
  var next = self
  next.close(region)
  next
}

pub spec fn Regions.after_show(self, region: Region, content: Content) -> Regions fails Refusal {
  var next = self
  next.show(region, content)
  next
}

pub spec fn Regions.after_add(self, region: Region, points: Int) -> (Regions, Int) fails Refusal {
  var next = self
  total = next.add(region, points)
  (next, total)
}

pub spec fn Regions.after_clear(self) -> Regions {
  var next = self
  next.clear()
  next
}

internal spec fn Region.board_number(self) -> Int { @serial % max_boards }

pub spec fn Regions.is_inside(self, layout: Layout) -> Bool {
  every slot in @slots { not slot.is_open() or layout.contains(slot.area()) }
}

pub spec fn Regions.covers(self, row: Int, column: Int) -> Bool {
  any slot in @slots { slot.is_open() and slot.area().covers(row, column) }
}

pub spec fn Regions.overlaps(self, area: Area) -> Bool {
  any slot in @slots { slot.is_open() and slot.area().overlaps(area) }
}

pub spec fn Slot.view(self) -> OpenRegion? {
  if @is_open() { OpenRegion { area: @area(), content: @content } } else { none }
}

pub spec fn Regions.view(self) -> List<OpenRegion?> { @slots.map(slot => slot.view()) }

pub spec fn Regions.handle_at(self, slot: Size) -> Region {
  require slot < @slots.size and @slots[slot].is_open()

  Region { slot, serial: @slots[slot].serial }
}

// The region that a handle finds.
pub spec fn Regions.lookup(self, region: Region) -> OpenRegion? {
  if @find(region) is some(open) { open.view() } else { none }
}

pub spec fn Regions.shows(self, region: Region, content: Content) -> Bool {
  @find(region) is some(open) and open.content == content
}

// Whether a handle's serial has been used up, so that no region can be opened under it again.
pub spec fn Regions.has_expired(self, region: Region) -> Bool {
  @find(region) is none and region.serial < @next_serial
}

// Whether every handle but one finds what it found before, and no serial has become free again.
pub spec fn Regions.leaves_others(self, before: Regions, changed: Region) -> Bool {
  @next_serial >= before.next_serial and every other: Region {
    other == changed or identical(@find(other), before.find(other))
  }
}
