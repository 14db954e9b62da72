// Where the listed components lie. The bus refuses an access that no one device holds whole.

import ./address_set { AddressSet }
import ./components { Component }
import ./plan { Width }
import ./rules

// Each set has the addresses at which one component holds that many bytes. Entries may overlap, so
// the wider sets don't follow from the narrowest.
pub type Layout {
  pub readonly components: List<Component>,  // In the table's order.
  pub readonly ones: AddressSet,
  twos: AddressSet,
  fours: AddressSet,
}
  claim every address: Int {
    @ones.has(address) == rules.one_holds(@components, address, 1)
  }
  claim every address: Int {
    @twos.has(address) == rules.one_holds(@components, address, 2)
  }
  claim every address: Int {
    @fours.has(address) == rules.one_holds(@components, address, 4)
  }

pub fn Layout.new() -> Layout {
  claim result.components == []

  Layout { components: [], ones: AddressSet.new(), twos: AddressSet.new(), fours: AddressSet.new() }
}

pub fn Layout.add(edit self, take component: Component) {
  claim @components == old @components + [component]

  end = Int(component.start) + component.size
  @ones.add(component.start, end)
  @twos.add(component.start, end - 1)
  @fours.add(component.start, end - 3)
  @components.push(component)
}

// Whether a component holds some of these bytes, and none holds them all.
pub fn Layout.straddles(self, address: u32, width: Width) -> Bool {
  claim result == rules.straddles(@components, address, width)

  start = Int(address)
  is_held_whole = match width {
    1 => return false
    2 => @twos.touches(start, start + 1)
    else => @fours.touches(start, start + 1)
  }

  not is_held_whole and @ones.touches(start, start + width)
}
