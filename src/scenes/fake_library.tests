// Helpers that script what the config's commands print, and tell how they were run.
import exec { Script }
import server/scenarios { write_file }
import ../helpers { listing_of, numbers, titled_listing }
import ../main { one_machine, two_machines }

with scenarios

// Makes the commands that have all of these arguments print `output`, after `delay`.
pub fn script(arguments: [Text], output: Str, delay: Duration = 1s) {
  Exec.register("sh", Script { steps: [:sleep(delay), :stdout(output)] }, arguments)
}

pub fn list_up_to(newest: Int) {
  script(["list"], titled_listing(numbers(1, newest), number => "Change {number}"))
}

// Revision 6 slows sort down on arm alone, and x86 is ten times slower throughout.
pub fn script_library() {
  list_up_to(8)
  script(["ping"], "")
  script(["build"], "")
  script(["measure", "x86"], "sort 1000\nhash 500\n")
  script(["measure", "arm"], "sort 120\nhash 50\n")
  for revision in 1..6 {
    script(["measure", "arm", "{revision}"], "sort 100\nhash 50\n")
  }
}

pub const final_report = """
  arm: measured 5 of 8 revisions, up to r8
    sort: 20.0% slower (100 -> 120)
      culprit: r6 Change 6

  x86: measured 2 of 8 revisions, up to r8
    no slowdowns

  """

pub fn builds_on(machine: Str) -> List<Text> {
  Exec.calls.filter(call => call[2] == "build" and call[5] == machine).map(call => copy call[4])
}

// sort takes 1000 before the culprit and 1200 from it on.
pub fn script_culprit(culprit: Int, newest: Int) {
  write_file("sentry.json", one_machine)
  script(["list"], listing_of(numbers(1, newest)))
  script(["build"], "")
  script(["measure"], "sort 1200\n")
  for revision in 1..culprit { script(["measure", "{revision}"], "sort 1000\n") }
}

// In the revision's next turns, the runs print `usual` and `delayed` by turns.
pub fn disturb(revision: Int, turns: Int, usual: Str = "sort 1000", delayed: Str = "sort 1300") {
  for run in 0..turns * 10 {
    output = if run % 2 == 0 { usual } else { delayed }
    Exec.register_once("sh", Script { steps: [:stdout(output)] }, ["measure", "{revision}"])
  }
}

pub const r3_is_blamed = """
  m: measured 3 of 3 revisions, up to r3
    sort: 20.0% slower (1000 -> 1200)
      culprit: r3

  """

// The revision's next turn is steady, so it has three runs.
pub fn steady_turn(revision: Int, output: Str) {
  for _ in 0..3 {
    Exec.register_once("sh", Script { steps: [:stdout(output)] }, ["measure", "{revision}"])
  }
}

// sort always takes 1000. hash takes 500 from the revision that adds it, and 1000 from the culprit.
pub fn script_added_hash(added: Int, culprit: Int, newest: Int) {
  script_culprit(newest + 1, newest)
  for revision in added..=newest {
    time = if revision < culprit { 500 } else { 1000 }
    script(["measure", "{revision}"], "sort 1000\nhash {time}\n")
  }
}

pub fn hash_blamed_on(culprit: Int) -> Text {
  "  hash: 100.0% slower (500 -> 1000)\n    culprit: r{culprit}\n"
}

// Only the revisions in the saved histories are listed, and further turns change no finding.
pub fn script_notices(newest: Int) {
  write_file("sentry.json", two_machines.replace(`"list"`, `"list", "notify": "notify"`))
  script(["list"], listing_of(numbers(1, newest)))
  script(["ping"], "")
  script(["build"], "")
  script(["measure"], "other 1\n")
  Exec.register("sh", notice_taking(1s), ["notify"])
}

pub fn notice_taking(delay: Duration, code: Int = 0) -> Script {
  Script { code, steps: [:read_to_end, :sleep(delay), :stdout("sent\n")] }
}

// Returns the input of every notice that has been started.
pub fn notices() -> List<Text> {
  var inputs = List<Text>()
  for number, call in Exec.calls {
    if call[2] == "notify" { inputs.push(Exec.stdin_of(number)) }
  }

  inputs
}

// `markers` is the inside of a JSON list.
pub fn set_markers(markers: Str, setup: Str = one_machine) {
  write_file("sentry.json", setup.replace(`"list"`, `"list", "skip_markers": ` + "[{markers}]"))
}
