// All that the grower has told us about the greenhouse.
import ./schedule { Schedule }
import ./valve

pub type Device = vent | lamp
pub data Event { at: Moment, device: Device, action: Text }

pub data Zone {
  name: Text,
  supplies: List<Text> = [],  // The pipes that feed it.
  valve: valve.Log = valve.Log { readings: [], is_sampled: false },
  schedule: Schedule = Schedule {},
  events: List<Event> = [],  // Its own, and those of the whole greenhouse.
}

pub data Greenhouse { zones: Map<Text, Zone> = Map() }

pub fn Greenhouse.share_a_supply(self, a: Str, b: Str) -> Bool {
  @zones[a].supplies.any(supply => @zones[b].supplies.has(supply))
}
