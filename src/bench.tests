import error
import exec { FakeExec, FakeStreams, Script, Scripts }
import tasks

with Exec, Scripts = FakeExec.new(), Net = FakeStreams.new()

const arm = Machine { name: "arm", build: "build", measure: "measure" }

fn prints(output: Str) -> Script { Script { steps: [:stdout(output)] } }

fn outcome_with(build: Script, run: Script) -> Outcome {
  Exec.register("sh", build, ["build"])
  Exec.register("sh", run, ["measure"])
  measure(arm, 7, Policy {})
}

test "a turn builds once, and repeats a noisy run" {
  Exec.register_once("sh", prints("sort 150\n"), ["measure"])
  expect outcome_with(prints("compiling"), prints("sort 100\n"))
    == :measured(Map.of_pairs([("sort", [150, 100, 100, 100])]))
  expect Exec.calls.size == 5 and Exec.calls[0] == ["sh", "-c", "build", "sentry", "7", "arm"]
}

test "a benchmark that too few runs print is left out" {
  Exec.register_once("sh", prints("sort 100\nrare 5\n"), ["measure"])
  expect outcome_with(Script {}, prints("sort 100\n"))
    == :measured(Map.of_pairs([("sort", List.filled(10, 100))]))
}

test "a revision that won't build isn't run" {
  build = Script { code: 2, steps: [:stderr("warning\nerror: no such type\n\n")] }
  expect outcome_with(build, prints("sort 100"))
    == :failed(Failure { kind: :build, detail: "exit code 2: error: no such type" })
  expect Exec.calls.size == 1
}

test "the timings of a run that fails aren't used" {
  expect outcome_with(Script {}, Script { code: 1, steps: [:stdout("sort 100\n")] })
    == :failed(Failure { kind: :measure, detail: "exit code 1" })
  expect outcome_with(Script {}, Script {})
    == :failed(Failure { kind: :measure, detail: "it printed no timings" })
}

test "a hung build or run is killed, even if it ignores SIGTERM" {
  stuck = Script { steps: [:stdout("sort 100\n"), :sleep(24h)], ignores_signals: true }
  expect outcome_with(stuck, Script {})
    == :failed(Failure { kind: :hang, detail: "the build was killed after 3600s" })
  expect outcome_with(Script {}, stuck)
    == :failed(Failure { kind: :hang, detail: "a run was killed after 600s" })
  expect Exec.signals.count(signal => signal == :kill) >= 2
}

test "a turn that's interrupted has no outcome" {
  expect tasks.limit_waits(
    1m,
    () => outcome_with(Script { steps: [:sleep(2m)] }, Script {}),
  ) fails NoAnswer {}
}

test "a shell that can't be started counts against no revision" {
  Exec.spawn.answer_next(each(:not_runnable, :failed(:missing)))
  expect outcome_with(Script {}, prints("sort 100")) fails error.Error { .. }
}

test "a machine is down if the check on it hangs" {
  Exec.register("sh", Script { steps: [:sleep(24h)] }, ["ping"])
  expect why_unreachable(Machine { ..arm, reachable: "ping" }, 1m) == "killed after 60s"
}
