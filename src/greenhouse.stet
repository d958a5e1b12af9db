// All that the grower has told us about the greenhouse.
import ./schedule { Schedule }
import ./valve

pub data Zone {
  name: Text,
  supplies: List<Text> = [],  // The pipes that feed it.
  valve: valve.Log = valve.Log { readings: [], is_sampled: false },
  schedule: Schedule = Schedule {},
}

pub data Greenhouse { zones: Map<Text, Zone> = Map() }

pub fn Greenhouse.share_a_supply(self, a: Str, b: Str) -> Bool {
  @zones[a].supplies.any(supply => @zones[b].supplies.has(supply))
}
