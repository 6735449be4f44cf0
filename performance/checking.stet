// How the programs in this folder report what's wrong. Each stops at its first Failure.
import named_axes { Problem }
import tasks { Limits }

pub data Failure { message: Text }

pub fn require_that(holds: Bool, otherwise: Str) {
  if not holds { fail Failure { message: otherwise } }
}

// Gives what some work does, unless it passes a limit on processor time or memory.
pub fn within_limits<T: Copy + Owned>(
  title: Str,
  limits: Limits,
  work: fn() -> T fails Problem,
) -> T {
  tasks.isolated(limits: limits, () => work()) catch tasks.StopReport(report) {
    fail Failure { message: "{title} was stopped: {report}" }
  }
}
