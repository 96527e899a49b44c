// Takes one turn on a machine: builds a revision, and runs its benchmarks until they're steady.
import ./config { Machine }
import ./history { Failure, Outcome }
import ./policy { Policy }
import ./revisions { Revision }
import ./shell
import ./timings { Runs }

pub fn measure(machine: Machine, revision: Revision, policy: Policy) -> Outcome {
  // It builds once and then measures, each by this machine's own command and time limit.
  claim before shell.run(line, arguments, timeout, _, _) {
    arguments == ["{revision}", machine.name]
      and if shell.run called {
        line == machine.measure and timeout == machine.run_timeout_seconds
      } else {
        line == machine.build and timeout == machine.build_timeout_seconds
      }
  }

  // Samples come only from what the latest run printed, and no run is counted twice.
  claim before Runs.add(_, output) {
    last shell.run returned :succeeded(printed) and printed == output
  }

  claim before Runs.add(runs, _) { runs.count == shell.run.calls.size - 2 }

  // The outcome is made of all of those runs.
  claim before Runs.finish(runs, _) { runs.count == shell.run.calls.size - 1 }
  claim if succeeds and result is :measured(benchmarks) {
    last Runs.finish returned kept and identical(kept, benchmarks)
  }

  // A benchmark has at least `min_runs` samples, and no more than there were runs.
  claim if succeeds and result is :measured(benchmarks) {
    every _, samples in benchmarks { policy.min_runs <= samples.size < shell.run.calls.size }
  }

  claim shell.run.calls.size <= 1 + policy.max_runs

  arguments: List<Text> = ["{revision}", machine.name]
  match shell.run(machine.build, arguments, machine.build_timeout_seconds, keeps_output: false) {
    :succeeded(_) => {}
    :failed(detail) => return :failed(Failure { kind: :build, detail })
    :hung(detail) => return :failed(Failure { kind: :hang, detail: "the build was {detail}" })
  }

  var runs = Runs()
  while runs.needs_another(policy) {
    invariant runs.count == shell.run.calls.size - 1

    match shell.run(machine.measure, arguments, machine.run_timeout_seconds) {
      :succeeded(output) => runs.add(output) catch e {
        return :failed(Failure { kind: :measure, detail: "{e}" })
      }
      :failed(detail) => return :failed(Failure { kind: :measure, detail })
      :hung(detail) => return :failed(Failure { kind: :hang, detail: "a run was {detail}" })
    }
  }

  :measured(runs.finish(policy))
}

// Returns none if the machine is up, or has no command to tell.
pub fn why_unreachable(machine: Machine, timeout: Duration) -> Text? {
  match shell.run(try machine.reachable, [machine.name], timeout, keeps_output: false) {
    :succeeded(_) => none
    :failed(detail) | :hung(detail) => detail
  }
}
