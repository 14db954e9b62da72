// All that the probe knows of a board: where its components lie, and which bytes have side effects.

import ./address_set { AddressSet }
import ./checked_rules { Patch }
import ./components { Component }
import ./layout { Layout }
import ./ledger { Ledger }
import ./plan { Request }
import ./rules { Job }

pub type Chart { pub readonly layout: Layout, pub readonly marks: AddressSet }
  // What the table marks is marked, and nothing that's marked is ever forgotten.
  claim are_marked(@layout.components, @marks)
  claim every method { @marks.includes(old @marks) }

// Whether each byte of each component that has side effects is marked.
spec fn are_marked(components: [Component], marks: AddressSet) -> Bool {
  every component in components {
    if component.has_side_effects {
      every address in component.start..component.start + component.size { marks.has(address) }
    }
  }
}

pub fn Chart.new() -> Chart {
  claim result.layout.components == []

  Chart { layout: Layout.new(), marks: AddressSet.new() }
}

// Adds an entry of the table, and marks it if it has side effects.
pub fn Chart.add(edit self, take component: Component) {
  claim @layout.components == old @layout.components + [component]

  if component.has_side_effects {
    @marks.add(component.start, Int(component.start) + component.size)
  }

  @layout.add(component)
}

pub fn Chart.mark(edit self, address: u32, size: Size) {
  claim @layout == old @layout
  claim every byte in address..address + size { @marks.has(byte) }

  @marks.add(address, address + size)
}

// A batch of these requests on this board, as the rules see it.
pub spec fn Chart.job(self, requests: [Request], before: Ledger) -> Job {
  Job { requests, marks: @marks, components: @layout.components, before }
}

// The same for a checked write.
pub spec fn Chart.patch(self, start: u32, bytes: [u8], before: Ledger) -> Patch {
  Patch { start, bytes, marks: @marks, components: @layout.components, before }
}
