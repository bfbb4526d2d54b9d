// A driver's handles, by their regions' slots in the shadow's record.

// A vacant slot may hold any handle. The open ones are marked in a list of their own, so that a
// healthy call, which has already found its region in the record, doesn't pay for a second test.
pub type Handles<Handle: Plain> {
  pub readonly by_slot: List<Handle> = [],
  pub readonly is_open: List<Bool> = [],
}
  claim @is_open.size == @by_slot.size

pub fn Handles.new() -> Handles<Handle> { Handles {} }

pub inline fn Handles.open(edit self, slot: Size, handle: Handle) {
  claim @by_slot.size == max(old @by_slot.size, slot + 1)
  claim @is_open[slot] and identical(@by_slot[slot], handle)
  claim every other in 0..@by_slot.size {
    if other != slot {
      @has(other) == (old self).has(other)
        and if @has(other) { identical(@by_slot[other], (old @by_slot)[other]) }
    }
  }

  while @by_slot.size <= slot {
    @by_slot.push(handle)
    @is_open.push(false)
  }

  @by_slot[slot] = handle
  @is_open[slot] = true
}

pub inline fn Handles.close(edit self, slot: Size) { @is_open[slot] = false }

pub spec fn Handles.has(self, slot: Int) -> Bool { 0 <= slot < @is_open.size and @is_open[slot] }
