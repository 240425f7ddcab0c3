// What the scripts share. This has no `main`, so it isn't a script itself.
import tasks
import tenantfs { Refusal }

pub fn verify(what: Str, holds: Bool) {
  if not holds { panic("wrong answer: {what}") }
}

// Runs two timings this many times each, and returns the best of each. They take turns, so that a
// busy machine doesn't sway them. Every second run can be slower, so they swap places each round.
pub fn best_times(
  rounds: Int,
  time_one: fn() -> Duration fails Refusal,
  time_other: fn() -> Duration fails Refusal,
) -> (Duration, Duration) fails Refusal {
  var one = 1h, other = 1h
  for round in 0..rounds {
    if round % 2 == 0 { one = min(one, time_one()) }
    other = min(other, time_other())
    if round % 2 == 1 { one = min(one, time_one()) }
  }

  (one, other)
}

// Counts the trials that panic or break their limits, so that a script can go on to the others.
pub type Trials { pub readonly failures: u8 = 0 }

pub fn Trials.new() -> Trials { Trials {} }

pub fn Trials.run(edit self, what: Str, limits: tasks.Limits, work: fn() fails Refusal)
    fails Refusal {
  tasks.isolated(limits: limits, work) catch tasks.StopReport(report) {
    Log.line("{what}: {report}")
    @failures += 1
  }
}
