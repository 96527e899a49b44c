// Just one sentry works on a state folder, and a signal stops it cleanly.
import unix { SignalKind }
import server/scenarios { CommandResult, wait }
import ../main { sentry, start_sentry, with_sentry }
import ./fake_library { final_report, script, script_library }

with scenarios

test "a second sentry is kept out, and SIGTERM counts against no revision" {
  with_sentry(() => {
    script_library()
    script(["build"], "", delay: 10m)
    process = start_sentry("once")
    wait(1m)
    expect sentry("once")
      == CommandResult { exit_code: 1, stderr: "sentry: another sentry is using state\n" }
    process.signal(:term)
    expect process.wait_for_exit(5s) == 143 and process.stderr() == ""
    script(["build"], "")
    expect sentry("once").stdout == final_report
  })
}

test "watch keeps a second sentry out too" {
  with_sentry(() => {
    script_library()
    process = start_sentry("watch")
    wait(5m)
    for command in ["once", "watch"] {
      expect sentry(command)
        == CommandResult { exit_code: 1, stderr: "sentry: another sentry is using state\n" }
    }

    process.signal(:kill)
  })
}

test "each signal that stops the sentry gives its commands SIGTERM first" {
  (signal, exit_code) = each((SignalKind.hup, 129), (SignalKind.int, 130), (SignalKind.term, 143))
  with_sentry(() => {
    script_library()
    script(["build"], "", delay: 10m)
    process = start_sentry("watch")
    wait(30s)
    process.signal(signal)
    expect process.wait_for_exit(5s) == exit_code
    expect Exec.signals.count(sent => sent == :term) == 2
  })
}
