// What the browser keeps between visits.
import json { Json }

pub data Saved {
  // The plan of each house, by the name of its job.
  plans: Map<Text, Text> = Map(),

  // The name of the plot whose doll is missing her ring.
  lost_ring: Text? = none,
}

Saved is Json
