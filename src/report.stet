// Words one machine's findings for a person.
import printf
import ./findings { Finding }
import ./history { History }
import ./planner
import ./policy { Policy }
import ./revisions { Revision, Revisions }
import ./schedule { Schedule }
import ./slowdowns { Slowdown }

pub fn for_machine(list: Revisions, past: History, waiting: Schedule, policy: Policy) -> Text {
  var lines: List<Text> = ["{past.machine}: {progress(list, past)}"]
  found = findings.of(list, past, policy).filter(finding => finding.status is not :possible(_))
  if found.is_empty() and past.measured.size > 1 { lines.push("  no slowdowns") }
  upcoming = planner.upcoming(waiting, list, past, policy)
  for finding in found {
    is_queued = finding.status.next_revision() is some(next) and not upcoming.has(next)
    lines.push("  {finding.benchmark}: {change(finding, policy)}")
    lines.push("    {verdict(list, finding)}{if is_queued { ", queued" } else { "" }}")
    for line in obstacles(list, past, finding.slowdown, policy) { lines.push("    {line}") }
  }

  if list.numbers.last() is some(newest) and failure_line(past, newest) is some(line) {
    lines.push("  the newest revision failed: {line}")
  }

  // Titles, names and error messages are other people's text.
  lines.map(line => printf.replace_control_chars(line) + "\n").join("")
}

fn progress(list: Revisions, past: History) -> Text {
  newest = past.measured.keys().max() else return "nothing measured yet"
  "measured {past.measured.size} of {list.numbers.size.with_noun("revision", "revisions")}, up to r{newest}"
}

fn change(finding: Finding, policy: Policy) -> Text {
  (before, after) = (finding.slowdown.good.band.median, finding.slowdown.bad.band.median)
  percent = F64(after - before) * 100.0 / F64(before)
  recovery = if finding.slowdown.has_recovered(policy) { ", since recovered" } else { "" }
  "{percent.to_fixed(1)}% slower ({before} -> {after}){recovery}"
}

fn verdict(list: Revisions, finding: Finding) -> Text {
  (good, bad) = (finding.slowdown.good.revision, finding.slowdown.bad.revision)

  // Even a range of one is given by its ends, since only a culprit is named alone.
  count = list.between(good, bad).size + 1
  span = "after r{good}, up to r{bad} ({count.with_noun("revision", "revisions")})"
  match finding.status {
    :culprit => "culprit: r{bad} {list.title(bad)}".trim()
    :range => "narrowest range: {span}"
    :possible(_) => panic("a slowdown that nothing shows isn't reported")
    :suspected(_) => "seen only once: {span}"
    :narrowing(_) => "still narrowing: {span}"
    :confirming(_) => "still confirming: {span}"
    :too_noisy(_) => "too noisy to tell: {span}"
    :unreproduced => "not reproduced, perhaps because the machine slowed down or failed: {span}"
  }
}

// Returns a line for each revision inside the range that's noisy or has failed, oldest first.
fn obstacles(list: Revisions, past: History, slowdown: Slowdown, policy: Policy) -> List<Text> {
  bands = Map.of(slowdown.between, point => (point.revision, point.band))
  list.between(slowdown.good.revision, slowdown.bad.revision).filter_map(revision => {
    is_noisy = bands.get(revision) is some(band) and not band.is_steady(policy)
    if is_noisy { "r{revision} is too noisy to tell" } else { failure_line(past, revision) }
  })
}

fn failure_line(past: History, revision: Revision) -> Text? {
  if past.measured.has(revision) { return none }
  failure = try past.failures.get(revision)
  "r{revision} {failure.kind.description}: {failure.detail}"
}
