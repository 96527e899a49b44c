// Runs the operator's shell lines.
import error
import exec

pub type Ending = succeeded(output: List<u8>) | failed(detail: Text) | hung(detail: Text)

// A command that prints without end mustn't take the sentry down with it.
const max_output_bytes = 256 << 20

// How long a command has to clean up, between SIGTERM and SIGKILL. Once it has exited, a filter
// that it left running has as long to pass on the rest of its output.
pub const grace = 2s

data TooMuchOutput {}

// Runs `line` with `arguments` as $1, $2 and so on, and kills whatever it leaves running. Fails if
// the task is canceled or the shell can't be started, since neither is the command's fault.
pub fn run(
  line: Str,
  arguments: [Text],
  timeout: Duration,
  keeps_output: Bool = true,
  input: [u8]? = none,
) -> Ending {
  // Output that may have been cut short is never used in silence, and half a line isn't used at
  // all.
  claim if succeeds and keeps_output and result is :succeeded(printed) {
    exec.run_streaming never failed
      or (Log.line called and (printed.is_empty() or printed.ends_with("\n")))
  }

  command = exec.any_program("sh", ["-c", line, "sentry"] + arguments)
  var output = List<u8>()
  ran = exec.run_streaming(
    command,
    exec.Start {
      group: :tree(if keeps_output { grace } else { 0s }),
      input_permit: if input is none { none } else { exec.any_input() },
    },
    timeout: timeout,
    input: input,
    stop: exec.StopOptions { grace },
    chunk => if keeps_output {
      if output.size + chunk.size > max_output_bytes { fail TooMuchOutput {} }
      output.extend(chunk)
    },
  ) catch e {
    match e {
      exec.RunError(stopped) if keeps_output and stopped.result.status is :exited(0) =>
        return after_killing_leftovers(output)
      exec.RunError(stopped) => stopped.result
      TooMuchOutput(_) => return :failed("it printed over {max_output_bytes >> 20} MiB")
    }
  }

  match ran.status {
    :exited(0) => :succeeded(output)
    :exited(code) => :failed(with_last_error("exit code {code}", ran))
    :killed(signal) => :failed(with_last_error("killed by signal {signal}", ran))
    :timed_out => :hung("killed after {timeout}")
    :needs_terminal => :failed("it tried to use the terminal")
    :too_large => panic("streamed output has no limit")
    :canceled => fail NoAnswer {}
    :not_runnable => fail error.other("sh can't be run")
    :failed(cause) => fail error.other("sh didn't start: {cause}")
  }
}

// There's no telling a stalled filter from a daemon that prints nothing, such as git and ssh leave.
// Refusing the output of those would fail every poll or every run.
fn after_killing_leftovers(take output: List<u8>) -> Ending {
  if not output.is_empty() and not output.ends_with("\n") {
    return :failed("it left a process running, and its output ends in the middle of a line")
  }

  Log.line("killed a process that a command left running, which may have had more to print")
  :succeeded(output)
}

fn with_last_error(summary: Str, ran: exec.RunResult) -> Text {
  errors = ran.error.utf8_lossy()
  last = errors.trim().lines().last() else return summary
  "{summary}: {last.trim()}"
}
