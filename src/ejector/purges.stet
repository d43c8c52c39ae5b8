// The valves that are waiting to be blown clear.
import ./aim { Window }
import ./belt { BeltState }
import ./jets { Jets, Pulse }
import ./lane { Lane, Turn }

pub type Purges { valves: Set<Size> = Set() }

pub fn Purges.new() -> Purges { Purges {} }

pub fn Purges.is_empty(self) -> Bool { @valves.is_empty() }

pub fn Purges.add(edit self, valve: Size) { @valves.add(valve) }

// Lowest valve first.
pub fn Purges.waiting(self) -> List<Size> { @valves.keys().sorted() }

// Hands out each purge that can be had at the jets' latest tick, lowest valve first.
pub fn Purges.hand_out(
  edit self,
  edit lanes: List<Lane>,
  edit jets: Jets,
  belt: BeltState,
) -> List<Pulse> {
  var pulses = List<Pulse>()
  for valve in @waiting() {
    pulse = jets.purge(valve) else continue
    if belt.motion is :moving(speed) {
      window = Window { open_at: pulse.open_at, close_at: pulse.close_at }
      lanes[valve].count_purge(jets.line, Turn { valve, belt, speed }, window)
    }

    @valves.swap_remove(valve)
    pulses.push(pulse)
  }

  pulses
}
