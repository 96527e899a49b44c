// Keeps one machine busy. Each machine has a Worker of its own, and they share only the list.
import system { unquoted_line }
import tasks
import ./bench
import ./config { Config, Machine }
import ./history { Outcome, Turn }
import ./planner
import ./poller { Board }
import ./schedule { Job, Schedule }
import ./store { Journal }

pub type Worker {
  machine: Machine,
  journal: Journal,
  line: Schedule,
  pub readonly is_down: Bool = false,
}
  // A machine's turns go in its own history, and no other.
  claim @journal.past.machine == @machine.name

pub fn Worker.load(setup: Config, machine: Machine, state: Path, retry_failed: Bool) -> Worker {
  claim if succeeds {
    result.machine == machine and result.line.max_wait == setup.policy.max_wait_turns
  }

  journal = Journal.load(state, machine.name, skips_failures: retry_failed)
  line = journal.line(setup.policy.max_wait_turns)
  Worker { machine, journal, line }
}

pub fn Worker.keep_working(edit self, setup: Config) {
  loop {
    can_resume = match @work_until_paused(setup) {
      :idle(version) => poller.wait_for_change(version)
      :unreachable => tasks.sleep(setup.poll_seconds) is :woke
    }

    if not can_resume { return }
  }
}

pub type Pause = idle(list_version: Int) | unreachable

pub fn Worker.work_until_paused(edit self, setup: Config) -> Pause {
  // Each job is planned from this machine's history, once the one before it has been saved.
  claim before planner.next_job(_, _, past, policy) {
    past.machine == (old @machine).name
      and policy == setup.policy
      and Journal.record.calls.size == planner.next_job.calls.size
      and Journal.record never failed
  }

  claim before bench.measure(machine, revision, policy) {
    machine == old @machine
      and policy == setup.policy
      and last planner.next_job returned some(job)
      and revision == job.revision()
  }

  // A turn is recorded once, with the machine and the revision that it was really taken on.
  claim before Journal.record(_, turn) {
    bench.measure.calls.size == Journal.record.calls.size + 1
      and last bench.measure(machine, revision, _) returned outcome
      and turn.machine == machine.name
      and turn.revision == revision
      and identical(turn.outcome, outcome)
  }

  loop {
    // Otherwise a machine that's down would fail one good revision after another.
    @check_machine(setup)
    if @is_down { return :unreachable }

    edition = Board.latest()
    job = planner.next_job(edit @line, edition.list.value, @journal.past, setup.policy)
      else return :idle(edition.version)
    outcome = bench.measure(@machine, job.revision(), setup.policy)
    @journal.record(Turn {
      machine: @machine.name,
      revision: job.revision(),
      outcome,
      line: copy @line,
    })

    @log("r{job.revision()} {summary(outcome)} ({purpose(job)})")
  }
}

fn Worker.check_machine(edit self, setup: Config) {
  problem = bench.why_unreachable(@machine, setup.poll_timeout_seconds)
  if problem is some(reason) and not @is_down { @log("unreachable: {unquoted_line(reason)}") }
  if problem is none and @is_down { @log("reachable again") }
  @is_down = problem is not none
}

fn Worker.log(self, message: LogLine) { Log.line("{unquoted_line(@machine.name)}: {message}") }

fn summary(outcome: Outcome) -> LogLine {
  match outcome {
    :measured(_) => "measured"
    :failed(failure) => unquoted_line("{failure.kind.description}: {failure.detail}")
  }
}

fn purpose(job: Job) -> LogLine {
  :investigate(lead) = job else return "fresh"
  match lead.subject {
    :baseline => "baseline"
    :slowdown(benchmark, good, bad) =>
      "{unquoted_line(benchmark)} is slower in r{bad} than in r{good}"
  }
}
