// What the browser keeps between visits. Only this file can change it.
import json { Json }

pub type Saved {
  // The plan of each house, by the name of its job.
  pub readonly plans: Map<Text, Text> = Map(),

  // For each job that has a ring in its pipes, the name of the owner's plot.
  pub readonly lost_rings: Map<Text, Text> = Map(),

  // The name of the job that's open.
  pub readonly job: Text = "",

  // The lowest bill for each commission that has been finished, by its name.
  pub readonly best_bills: Map<Text, Int> = Map(),
}
  // A lost ring stays lost, in the same house. app.stet says when one may be forgotten.
  claim every method except [forget_ring] {
    every job, owner in old @lost_rings {
      @lost_rings.get(job) == owner and @plans.get(job) == (old @plans).get(job)
    }
  }
  // A best bill is never lost or raised.
  claim every method {
    every job, bill in old @best_bills { @best_bills.get(job) is some(best) and best <= bill }
  }

pub Saved is Json

pub const nothing_saved = Saved {}

pub fn Saved.open(edit self, job: Str) {
  claim identical(self, Saved { ..old self, job: @job }) and @job == job

  @job = job
}

// Does nothing if the job already has a lost ring, which another tab may have just dropped.
pub fn Saved.keep_house(edit self, job: Str, plan: Str, lost_ring: Text?) {
  claim if not (old @lost_rings).has(job) {
    @plans.get(job) == plan and @lost_rings.get(job) == lost_ring
  }

  claim every other: Text {
    other == job
      or (@plans.get(other) == (old @plans).get(other)
        and @lost_rings.get(other) == (old @lost_rings).get(other))
  }

  if @lost_rings.has(job) { return }
  @plans[job] = plan
  if lost_ring is some(owner) { @lost_rings[job] = owner }
}

pub fn Saved.keep_bill(edit self, job: Str, bill: Int) {
  claim @best_bills.get(job) is some(best)
    and best <= bill
    and (best == bill or (old @best_bills).get(job) == best)

  @best_bills[job] = min(bill, @best_bills.get(job) else bill)
}

pub fn Saved.forget_ring(edit self, job: Str) {
  claim identical(@plans, old @plans)
  claim every other: Text {
    @lost_rings.get(other) == if other == job { none } else { (old @lost_rings).get(other) }
  }

  _ = @lost_rings.swap_remove(job)
}
