// Finding a safe route is NP-hard, so a search is given only so much work. If that runs out, it
// says so. It never takes that to mean that there's no plan.

pub data TooTangled {}

// A unit is about the work of copying a trial and taking one step in it.
pub data Budget { left: Int = 500_000 }

pub fn Budget.spend(edit self, work: Int) {
  if work > @left { fail TooTangled {} }
  @left -= work
}

// Steps cost much less when they're all taken in one trial.
pub fn Budget.spend_on_steps(edit self, count: Int) { @spend(1 + count / 32) }
