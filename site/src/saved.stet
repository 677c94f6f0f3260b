// What the browser keeps between visits.
import json { Json }

pub data Saved {
  // The plan of each house, by the name of its job.
  plans: Map<Text, Text> = Map(),

  // For each job that has a ring in its pipes, the name of the owner's plot.
  lost_rings: Map<Text, Text> = Map(),

  // The name of the job that's open.
  job: Text = "",

  // The lowest bill for each commission that has been finished, by its name.
  best_bills: Map<Text, Int> = Map(),
}

Saved is Json
