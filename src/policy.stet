// The numbers that say how much to measure, what counts as slower, and how long work may wait.
import json { Json }

pub type Positive = Int where it >= 1
pub type Percent = Int where it >= 0

pub data Policy {
  min_runs: Positive = 3,
  max_runs: Positive = 10,
  noise_percent: Percent = 2,
  slowdown_percent: Percent = 5,
  max_wait_turns: Positive = 4,
} where min_runs <= max_runs, "min_runs is above max_runs"

pub Policy is Json
