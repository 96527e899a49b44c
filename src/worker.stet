// Keeps one machine busy. Each machine has a Worker of its own, and they share only the list.
import system { unquoted_line }
import ./bench
import ./config { Config, Machine }
import ./history { Outcome, Turn }
import ./planner
import ./poller { Board }
import ./schedule { Job, Schedule }
import ./store { Journal }

pub type Worker { machine: Machine, journal: Journal, line: Schedule }

pub fn Worker.load(setup: Config, machine: Machine, state: Path, retry_failed: Bool) -> Worker {
  Worker {
    machine,
    journal: Journal.load(state, machine.name, skips_failures: retry_failed),
    line: Schedule(setup.policy.max_wait_turns),
  }
}

pub fn Worker.keep_working(edit self, setup: Config) {
  loop {
    version = @work_until_idle(setup)
    if not poller.wait_for_change(version) { return }
  }
}

// Takes turns until there's nothing to do, and returns the version of the list that this is so for.
pub fn Worker.work_until_idle(edit self, setup: Config) -> Int {
  loop {
    edition = Board.latest()
    job = planner.next_job(edit @line, edition.list.value, @journal.past, setup.policy)
      else return edition.version
    outcome = bench.measure(@machine, job.revision(), setup.policy)
    @journal.record(Turn { machine: @machine.name, revision: job.revision(), outcome })
    @log("r{job.revision()} {summary(outcome)} ({purpose(job)})")
  }
}

fn Worker.log(self, message: LogLine) { Log.line("{unquoted_line(@machine.name)}: {message}") }

fn summary(outcome: Outcome) -> LogLine {
  match outcome {
    :measured(_) => "measured"
    :failed(failure) => unquoted_line("{failure.kind.description}: {failure.detail}")
  }
}

fn purpose(job: Job) -> LogLine {
  :investigate(lead) = job else return "fresh"
  match lead.subject {
    :baseline => "baseline"
    :slowdown(benchmark, good, bad) =>
      "{unquoted_line(benchmark)} is slower in r{bad} than in r{good}"
  }
}
