// Words one machine's findings for a person.
part proofs/report

import printf
import ./doubts { Doubt }
import ./findings { Finding }
import ./history { History }
import ./ledger { Ledger }
import ./planner
import ./policy { Policy }
import ./probes/limits { is_skipped }
import ./revisions { Revision, Revisions }
import ./schedule { Schedule }
import ./scope { Scope }
import ./slowdowns { Point, Slowdown }

pub fn for_machine(
  list: Revisions,
  past: History,
  waiting: Schedule,
  accepted: Ledger,
  policy: Policy,
) -> Text {
  spec lines = lines_for(list, past, waiting, accepted, policy)
  claim result.parts('\n') == lines.map(line => printf.replace_control_chars(line).bytes) + [[]]

  text_of(lines_for(list, past, waiting, accepted, policy))
}

// Titles, names and error messages are other people's text, and none of them can start a line.
pub fn text_of(lines: [Text]) -> Text {
  claim result.parts('\n') == lines.map(line => printf.replace_control_chars(line).bytes) + [[]]

  (lines.map(line => printf.replace_control_chars(line)) + [""]).join("\n")
}

fn lines_for(
  list: Revisions,
  past: History,
  waiting: Schedule,
  accepted: Ledger,
  policy: Policy,
) -> List<Text> {
  spec all_findings = findings.of(list, past, policy)
  spec is_forged =
    prints_forged_name(past.machine, all_findings, doubts.of(past, all_findings, policy))

  // A `culprit:` line is printed for each finding that blames a revision, and for nothing else.
  claim every finding in all_findings {
    if finding.status is :culprit { has_culprit(result, finding) }
  }

  claim is_forged or blames_only(result, all_findings)

  var lines: List<Text> = ["{past.machine}: {progress(list, past)}{skipped_note(list, past)}"]
  found = findings.of(list, past, policy)
  doubted = doubts.of(past, found, policy)
  if found.is_empty() and doubted.is_empty() and past.measured.size > 1 {
    lines.push("  no slowdowns")
  }

  upcoming = planner.upcoming(waiting, list, past, policy)

  // A benchmark may have hundreds of findings, so its points are worked out just once.
  var points_by_name = Map<Text, List<Point>>()
  for at, finding in found {
    invariant every name, points in points_by_name {
      past.benchmarks.get(name) is some(series) and points == slowdowns.points_of(series)
    }

    invariant is_forged or blames_only(lines, all_findings)
    invariant every done in found[..at] {
      if done.status is :culprit { has_culprit(lines, done) }
    }

    series = past.benchmarks[finding.benchmark]
    points = points_by_name.get_or_insert_by(finding.benchmark, () => slowdowns.points_of(series))
    reason = accepted.note_on(Scope.of(past.machine, list, finding))
    more = paragraph(list, past, finding, points, upcoming, reason, policy)
    lines.append(more)
  }

  warnings = doubted.map(doubt => doubt_line(doubt))
  proof joining_keeps_blame(lines, warnings, all_findings)
  lines.append(warnings)

  if list.numbers.last_where(revision => not is_skipped(revision, list, past)) is some(newest)
      and failure_line(past, newest) is some(failure) {
    line = "  the newest revision failed: {failure}"
    proof joining_keeps_blame(lines, [line], all_findings)
    lines.push(line)
  }

  lines
}

fn paragraph(
  list: Revisions,
  past: History,
  finding: Finding,
  points: [Point],
  upcoming: [Revision],
  why_accepted: Str?,
  policy: Policy,
) -> List<Text> {
  spec series = past.benchmarks[finding.benchmark]
  proved require past.benchmarks.has(finding.benchmark) and points == slowdowns.points_of(series)
  claim finding.benchmark.starts_with(" ") or blames_only(result, [finding])
  claim if finding.status is :culprit {
    names_culprit(result, 1, finding) and has_culprit(result, finding)
  }

  // The mark goes by this benchmark's timings on this machine, and never comes without a mend.
  spec is_marked = result[0].ends_with(", since recovered")
  claim is_marked == finding.slowdown.is_recovered_in(slowdowns.points_of(series), policy)
  claim if is_marked { finding.slowdown.was_ever_back(series, policy) }

  is_queued = finding.status.next_revision() is some(next) and not upcoming.has(next)
  recovery = if finding.slowdown.has_recovered(points, policy) { ", since recovered" } else { "" }
  lines: List<Text> = [
    "  {finding.benchmark}: {change(finding.slowdown)}{recovery}",
    "    {verdict(list, finding)}{if is_queued { ", queued" } else { "" }}",
  ]

  acceptance: List<Text> = if why_accepted is some(reason) {
    ["    accepted: {reason}"]
  } else {
    []
  }

  lines + acceptance + obstacles(list, past, finding.slowdown, policy).map(line => "    {line}")
}

fn doubt_line(doubt: Doubt) -> Text {
  claim doubt.benchmark.starts_with(" ") or not is_culprit_line(result)

  "  {doubt.benchmark}: may be slower, but r{doubt.baseline} is too noisy to tell"
}

spec fn has_culprit(lines: [Text], finding: Finding) -> Bool {
  any at in 0..lines.size { names_culprit(lines, at, finding) }
}

spec fn blames_only(lines: [Text], found: [Finding]) -> Bool {
  every at, line in lines {
    if is_culprit_line(line) {
      any finding in found { names_culprit(lines, at, finding) }
    }
  }
}

// A name that begins with a space could pass for such a line, but no config or run can give one.
spec fn prints_forged_name(machine: Str, reported: [Finding], doubted: [Doubt]) -> Bool {
  machine.starts_with(" ")
    or any finding in reported { finding.benchmark.starts_with(" ") }
    or any doubt in doubted { doubt.benchmark.starts_with(" ") }
}

// No other line even begins like one.
spec fn is_culprit_line(line: [u8]) -> Bool { line.starts_with("    c") }

spec fn names_culprit(lines: [Text], at: Int, finding: Finding) -> Bool {
  1 <= at < lines.size and is_blame(lines[at - 1], lines[at], finding)
}

spec fn is_blame(heading: [u8], line: [u8], finding: Finding) -> Bool {
  opaque

  finding.status is :culprit
    and ("  ".bytes + finding.benchmark.bytes + ": ".bytes).is_prefix_of(heading)
    and begins_with_words(
      line,
      "    culprit: r".bytes + signed_decimal(finding.slowdown.bad.revision),
    )
}

spec fn begins_with_words(line: [u8], words: [u8]) -> Bool {
  line == words or (words + [' ']).is_prefix_of(line)
}

fn progress(list: Revisions, past: History) -> Text {
  newest = past.measured.keys().max() else return "nothing measured yet"
  "measured {past.measured.size} of {list.numbers.size.with_noun("revision", "revisions")}, up to r{newest}"
}

fn skipped_note(list: Revisions, past: History) -> Text {
  count = list.numbers.count(revision => is_skipped(revision, list, past))
  if count == 0 { "" } else { ", {count} skipped" }
}

pub fn change(slowdown: Slowdown) -> Text {
  (before, after) = (slowdown.good.band.median, slowdown.bad.band.median)
  percent = F64(after - before) * 100.0 / F64(before)
  "{percent.to_fixed(1)}% slower ({before} -> {after})"
}

pub fn verdict(list: Revisions, finding: Finding) -> Text {
  claim if finding.status is :culprit {
    begins_with_words(result, "culprit: r".bytes + signed_decimal(finding.slowdown.bad.revision))
  } else {
    result.size > 0 and result[0] != 'c'
  }

  (good, bad) = (finding.slowdown.good.revision, finding.slowdown.bad.revision)

  // Even a range of one is given by its ends, since only a culprit is named alone.
  count = list.between(good, bad).size + 1
  span = "after r{good}, up to r{bad} ({count.with_noun("revision", "revisions")})"
  match finding.status {
    :culprit => "culprit: r{bad} {list.title(bad)}".trim()
    :range(_) => "narrowest range: {span}"
    :suspected(_) => "seen only once: {span}"
    :narrowing(_) => "still narrowing: {span}"
    :confirming(_) | :retrying(_) => "still confirming: {span}"
    :too_noisy(_) => "too noisy to tell: {span}"
    :unreproduced => "not reproduced, perhaps because the machine slowed down or failed: {span}"
  }
}

// Returns a line for each revision inside the range that's noisy or has failed, oldest first.
fn obstacles(list: Revisions, past: History, slowdown: Slowdown, policy: Policy) -> List<Text> {
  claim every line in result { line.starts_with("r") }

  bands = Map.of(slowdown.between, point => (point.revision, point.band))
  list.between(slowdown.good.revision, slowdown.bad.revision).filter_map(revision => {
    is_noisy = bands.get(revision) is some(band) and not band.is_steady(policy)
    if is_noisy { "r{revision} is too noisy to tell" } else { failure_line(past, revision) }
  })
}

pub fn failure_line(past: History, revision: Revision) -> Text? {
  if past.measured.has(revision) { return none }
  failure = try past.failures.get(revision)
  "r{revision} {failure.kind.description}: {failure.detail}"
}
