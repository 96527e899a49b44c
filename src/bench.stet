// Takes one turn on a machine: builds a revision, and runs its benchmarks until they're steady.
import ./config { Machine }
import ./history { Failure, Outcome }
import ./policy { Policy }
import ./revisions { Revision }
import ./shell
import ./timings { Runs }

pub fn measure(machine: Machine, revision: Revision, policy: Policy) -> Outcome {
  arguments: List<Text> = ["{revision}", machine.name]
  match shell.run(machine.build, arguments, machine.build_timeout_seconds, keeps_output: false) {
    :succeeded(_) => {}
    :failed(detail) => return :failed(Failure { kind: :build, detail })
    :hung(detail) => return :failed(Failure { kind: :hang, detail: "the build was {detail}" })
  }

  var runs = Runs()
  while runs.needs_another(policy) {
    match shell.run(machine.measure, arguments, machine.run_timeout_seconds) {
      :succeeded(output) => runs.add(output) catch e {
        return :failed(Failure { kind: :measure, detail: "{e}" })
      }
      :failed(detail) => return :failed(Failure { kind: :measure, detail })
      :hung(detail) => return :failed(Failure { kind: :hang, detail: "a run was {detail}" })
    }
  }

  :measured(runs.finish(policy))
}

// Returns none if the machine is up, or has no command to tell.
pub fn why_unreachable(machine: Machine, timeout: Duration) -> Text? {
  match shell.run(try machine.reachable, [machine.name], timeout, keeps_output: false) {
    :succeeded(_) => none
    :failed(detail) | :hung(detail) => detail
  }
}
