// What is going to happen to the barn in one run.
import ./herd { Cow }
import ./protocol { Node }

// `primary` and `standby` mean whichever controller has that job when the fault strikes.
pub type Target = primary | standby | node(Node)

pub type Action =
  | visit(Cow)
  | divert(Cow, lasting: Duration)
  | divert_until_lifted(Cow)
  | lift(Cow)
  | crash(Target, lasting: Duration)
  // Crashes the next primary that is partway through sending a checkpoint.
  | crash_mid_copy(lasting: Duration)
  // Cuts a node off from the others. A controller can still reach the barn.
  | cut(Target, lasting: Duration)

pub data Incident { at: Moment, action: Action }

pub data Plan { herd_size: Cow, incidents: List<Incident>, ends_at: Moment }

// A run's clock starts here.
pub const start = Moment.epoch()

// The most for any time in a plan.
pub const longest_time = 24h * 365 * 100

// A Moment silently stops growing 279 years after this, which leaves room for any one wait.
pub const clock_end = start + 24h * 365 * 18_000
