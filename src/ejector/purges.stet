// The valves that are waiting to be blown clear.
import ./jets { Jets, Pulse }

pub type Purges { valves: Set<Size> = Set() }

pub fn Purges.new() -> Purges { Purges {} }

pub fn Purges.is_empty(self) -> Bool { @valves.is_empty() }

pub fn Purges.add(edit self, valve: Size) { @valves.add(valve) }

// Lowest valve first.
pub fn Purges.waiting(self) -> List<Size> { @valves.keys().sorted() }

// Hands out each purge that can be had at the jets' latest tick, lowest valve first.
pub fn Purges.hand_out(edit self, edit jets: Jets) -> List<Pulse> {
  var pulses = List<Pulse>()
  for valve in @waiting() {
    pulses.push(jets.purge(valve) else continue)
    @valves.swap_remove(valve)
  }

  pulses
}
