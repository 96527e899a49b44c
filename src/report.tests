import ./helpers {
  broken, history_of, measured, revisions_up_to, sampled, timed, unsteady, with_marks, without_sort,
}
import ./history { Failure, Turn }
import ./timings { Band }

fn report_after(turns: [Turn]) -> Text {
  var list = revisions_up_to(9)
  _ = list.merge("5 Check bounds \u{1b}twice")
  for_machine(list, history_of(turns), Schedule(4), Ledger.of([]), Policy {})
}

fn verdict_after(turns: [Turn]) -> Text { report_after(turns).lines()[2].trim() }

test "a culprit is named with its title" {
  expect report_after([timed(5, 250), timed(4, 200), timed(5, 250), timed(4, 200)]) == """
    m: measured 2 of 10 revisions, up to r5
      sort: 25.0% slower (200 -> 250)
        culprit: r5 Check bounds \u{fffd}twice

    """
}

test "a range says what stands in the way" {
  turns = [timed(6, 120), timed(4, 100), broken(5), broken(5), timed(6, 120), timed(7, 120)]
  expect report_after(turns[..] + [timed(8, 100), broken(9)]) == """
    m: measured 4 of 10 revisions, up to r8
      sort: 20.0% slower (100 -> 120), since recovered
        narrowest range: after r4, up to r6 (2 revisions)
        r5 won't build: exit code 2
      the newest revision failed: r9 won't build: exit code 2

    """
}

test "the reason for an acceptance comes between the verdict and what stands in the way" {
  past = history_of([timed(6, 120), timed(4, 100), broken(5), broken(5), timed(6, 120)])
  range = Scope { machine: "m", benchmark: "sort", suspects: [5, 6] }
  accepted = Ledger.of([ledger.Entry { scope: range, note: "Safety first" }])
  expect for_machine(revisions_up_to(9), past, Schedule(4), accepted, Policy {}).lines()[2..] == [
    "    narrowest range: after r4, up to r6 (2 revisions)",
    "    accepted: Safety first",
    "    r5 won't build: exit code 2",
  ]
}

test "noisy and failed revisions come in one list, oldest first" {
  obstacles = [unsteady(4, 100), broken(3), unsteady(2, 100)]
  expect report_after([timed(5, 120), timed(1, 100), timed(5, 120)] + obstacles).lines()[2..] == [
    "    still narrowing: after r1, up to r5 (4 revisions)",
    "    r2 is too noisy to tell",
    "    r3 won't build: exit code 2",
    "    r4 is too noisy to tell",
  ]
}

test "noise in one benchmark neither holds up another's range nor is listed under it" {
  slow = measured(3, [("sort", [106, 106, 106]), ("hash", [48, 48, 48])])
  fast = measured(1, [("sort", [100, 100, 100]), ("hash", [40, 40, 40])])
  mixed = measured(2, [("sort", [103, 103, 103]), ("hash", [40, 52, 40])])
  expect report_after([slow, fast, slow, mixed]) == """
    m: measured 3 of 10 revisions, up to r3
      sort: 6.0% slower (100 -> 106)
        narrowest range: after r1, up to r3 (2 revisions)
      hash: 20.0% slower (40 -> 48)
        still narrowing: after r1, up to r3 (2 revisions)
        r2 is too noisy to tell

    """
}

test "unfinished work gives the range so far" {
  expect verdict_after([timed(0, 100), timed(9, 120)])
    == "seen only once: after r0, up to r9 (9 revisions)"
  turns = [timed(4, 100), timed(9, 120), timed(9, 120)]
  expect verdict_after(turns) == "still narrowing: after r4, up to r9 (5 revisions)"
  expect verdict_after(turns[..] + [timed(5, 120)])
    == "still confirming: after r4, up to r5 (1 revision)"
  expect verdict_after(turns[..] + [timed(5, 120), timed(4, 120), timed(4, 120)])
    .starts_with("not reproduced")
}

test "a slowdown that there's no room for in the line is marked as queued" {
  turns = [timed(3, 120), timed(6, 140), timed(9, 160), timed(9, 160), timed(0, 100)]
  expect report_after(turns).lines().filter(line => line.contains("narrowing")) == [
    "    still narrowing: after r0, up to r3 (3 revisions)",
    "    still narrowing: after r3, up to r6 (3 revisions)",
    "    still narrowing: after r6, up to r9 (3 revisions), queued",
  ]
}

test "a slowdown that noise may be hiding isn't reported" {
  expect report_after([unsteady(0, 100), timed(9, 120)])
    == "m: measured 2 of 10 revisions, up to r9\n  no slowdowns\n"
}

test "a noisy baseline's line comes between a later slowdown and the newest revision's failure" {
  later = [timed(5, 150), timed(4, 120), timed(5, 150), timed(4, 120), broken(9)]
  expect report_after(List.filled(3, unsteady(0, 100)) + later).lines()[3..] == [
    "  sort: may be slower, but r0 is too noisy to tell",
    "  the newest revision failed: r9 won't build: exit code 2",
  ]
}

test "the newest revision's failure goes by the newest that isn't skipped" {
  (turns, expected): (List<Turn>, Str) = each(
    ([broken(9)], "m: nothing measured yet, 2 skipped\n"),
    ([broken(7), timed(8, 100)], "m: measured 1 of 10 revisions, up to r8, 1 skipped\n"),
    (
      [broken(9), broken(7), timed(6, 100)],
      """
        m: measured 1 of 10 revisions, up to r6, 2 skipped
          the newest revision failed: r7 won't build: exit code 2

        """,
    ),
  )

  list = with_marks(9, [8, 9])
  expect for_machine(list, history_of(turns), Schedule(4), Ledger.of([]), Policy {}) == expected
}

test "no news" {
  expect report_after([]) == "m: nothing measured yet\n"
  expect report_after([timed(0, 100), timed(9, 100)])
    == "m: measured 2 of 10 revisions, up to r9\n  no slowdowns\n"
}

test "a title or an error message can't add a culprit's line" {
  forged = "x{each("\n", "\r", "\u{85}", "\u{1b}E")}    culprit: r3"
  var list = revisions_up_to(9)
  _ = list.merge("5 {forged.replace("\n", "\r")}")
  failed = Turn { ..broken(9), outcome: :failed(Failure { kind: :build, detail: forged }) }
  past = history_of([timed(5, 250), timed(4, 200), timed(5, 250), timed(4, 200), failed])
  text = for_machine(list, past, Schedule(4), Ledger.of([]), Policy {})
  expect text.lines().size == 4 and text.count("\u{fffd}") == 2
  expect text.count("\n    culprit: ") == 1 and text.contains("\n    culprit: r5 x")
}

test "a revision is listed by its latest failure, and not at all once it has been measured" {
  ends = [timed(4, 100), timed(6, 120), timed(6, 120)]
  hung = Turn { ..broken(5), outcome: :failed(Failure { kind: :hang, detail: "killed" }) }
  expect report_after(ends + [broken(5), hung]).lines()[3..] == ["    r5 hung: killed"]
  expect report_after([broken(9), timed(9, 100)]) == "m: measured 1 of 10 revisions, up to r9\n"
}

test "the figures are the medians of each end's fastest turn" {
  turns = [sampled(4, [199, 200, 201]), timed(4, 210), timed(5, 300), sampled(5, [248, 250, 252])]
  expect report_after(turns).lines()[1] == "  sort: 25.0% slower (200 -> 250)"
}

test "an older slowdown is marked as queued while a newer one holds the only place" {
  var line = Schedule(1)
  line.follow([schedule.Lead { subject: :slowdown("sort", 6, 9), revision: 8 }])
  past = history_of([timed(3, 120), timed(6, 120), timed(9, 160), timed(9, 160), timed(0, 100)])
  text = for_machine(revisions_up_to(9), past, line, Ledger.of([]), Policy {})
  expect text.lines().filter(each => each.contains("narrowing")) == [
    "    still narrowing: after r0, up to r3 (3 revisions), queued",
    "    still narrowing: after r6, up to r9 (3 revisions)",
  ]
}

// In steps of 2.5%: how far a turn's faster runs are above the usual time, and its slowest above
// those.
type Steps = Int where 0 <= it <= 8
data Scatter { offset: Steps, spread: Steps, slows_most_runs: Bool }

// A revision's first turns time sort. The rest leave it out, or fail.
type Scatters = List<Scatter> where it.size <= 3
type Few = Int where 0 <= it <= 2
data Tries { timed: Scatters, lacking: Few, failed: Few }

// Each revision usually takes 5% longer than the last, so that comparisons fall near the threshold.
fn Scatter.ends(self, revision: Int) -> (Int, Int) {
  low = 1000 + 50 * revision + 25 * @offset
  (low, low + 25 * @spread)
}

// Returns sort's baseline if that may be hiding a slowdown, going by README.md's words.
fn doubtful_baseline(library: [Tries]) -> Int? {
  oldest = try library.first_where(tries => tries.timed.size + tries.lacking > 0)
  newest = try library.last_where(tries => tries.timed.size + tries.lacking > 0)
  if oldest.timed.is_empty() and newest.timed.is_empty() { return none }

  var fastest = List<(Int, Int)>()
  for revision, tries in library {
    scatter = tries.timed.min_by(each => each.offset + each.spread) else continue
    fastest.push(scatter.ends(revision))
  }

  start = try library.find_where(tries => not tries.timed.is_empty())
  (low, high) = fastest[0]
  is_doubtful = high * 100 > low * 102
    and library[start].timed.size + library[start].lacking + library[start].failed >= 3
    and fastest.size > 1
    and fastest[1..].all(((later, _)) => later * 100 > low * 105)
  if is_doubtful { start } else { none }
}

test "the report owns up to a noisy baseline just when it may be hiding a slowdown" (
  library: [Tries; 4],
) {
  var turns = List<Turn>()
  for revision, tries in library {
    for scatter in tries.timed {
      (low, high) = scatter.ends(revision)
      turns.push(sampled(revision, [low, if scatter.slows_most_runs { high } else { low }, high]))
    }

    turns.grow_by(tries.lacking, without_sort(revision))
    turns.grow_by(tries.failed, broken(revision))

    reported = findings.of(revisions_up_to(9), history_of(turns), Policy {})
    var expected = List<Text>()
    if doubtful_baseline(library[..=revision]) is some(start)
        and not reported.any(finding => finding.slowdown.good.revision == start) {
      expected.push("  sort: may be slower, but r{start} is too noisy to tell")
    }

    text = report_after(turns)
    expect text.lines().filter(line => line.contains("may be")).join("\n") == expected.join("\n")
    expect text.contains("no slowdowns")
      == (reported.is_empty() and expected.is_empty() and history_of(turns).measured.size > 1)
  }
}

// A revision's usual time for one benchmark. Over 1000, the threshold is at 1050, and 1093 is the
// least that's slower than 1040.
table Pace | time: Int {
  fast     | 1000
  near     | 1040
  edge     | 1050
  slowish  | 1093
  slow     | 1200
}

table Noise | delays: [Int; 3] {
  quiet     | [0, 0, 0]
  slight    | [0, 0, 1]
  one_run   | [0, 0, 150]
  most_runs | [0, 60, 60]
}

// A revision has a turn for each item of `turns`, so with none it hasn't timed the benchmark.
type Noises = List<Noise> where it.size <= 2
data Timed { pace: Pace, turns: Noises }

fn Timed.band(self, noise: Noise) -> Band {
  [low, median, high] = noise.delays
  Band { low: @pace.time + low, median: @pace.time + median, high: @pace.time + high }
}

// Every revision has a turn that leaves sort out. The newest revisions are measured first.
fn turns_of(library: [Timed]) -> List<Turn> {
  var turns = List<Turn>()
  for revision, sort in reverse library {
    turns.push(without_sort(revision))
    for noise in sort.turns {
      band = sort.band(noise)
      turns.push(sampled(revision, [band.low, band.median, band.high]))
    }
  }

  turns
}

// Whether the slowdown from `good` to `bad` has recovered, going by README.md's words.
fn earns_mark(library: [Timed], good: Int, bad: Int) -> Bool {
  fastest = library.map(sort => sort.turns.map(noise => sort.band(noise)).min_by(band => band.high))
  (some(fast), some(slow)) = (fastest[good], fastest[bad]) else panic("both ends were timed")
  var is_back = false, in_a_row = 0
  for timing in fastest[bad + 1..] {
    band = timing else continue
    is_back = band.median * 100 <= fast.high * 105
    in_a_row = if is_back and slow.low * 100 > band.high * 105 { in_a_row + 1 } else { 0 }
    if in_a_row == 2 { return true }
  }

  is_back
}

// Returns the ends of each reported slowdown, and whether it's marked.
fn marks_after(turns: [Turn]) -> List<(Int, Int, Bool)> {
  reported = findings.of(revisions_up_to(9), history_of(turns), Policy {})
  text = report_after(turns)
  headings = text.lines().filter(line => line.contains("% slower"))
  expect headings.size == reported.size
  List.filled_by(reported.size, at => {
    slowdown = reported[at].slowdown
    (slowdown.good.revision, slowdown.bad.revision, headings[at].ends_with(", since recovered"))
  })
}

test "a slowdown is marked just when it has recovered" (later: [Timed; 7], slow_end: Pace) {
  start: List<Pace> = [:fast, slow_end, slow_end]
  library = start.map(pace => Timed { pace, turns: [:quiet] }) + later
  for newest in 0..library.size {
    for (good, bad, is_marked) in marks_after(turns_of(library[..=newest])) {
      expect is_marked == earns_mark(library[..=newest], good, bad)
    }
  }
}

test "whatever follows a mend that has lasted, the slowdown stays in the report with its mark" (
  later: [Timed; 5],
) {
  start: List<Pace> = [:fast, :slowish, :slowish, :near, :near]
  library = start.map(pace => Timed { pace, turns: [:quiet] }) + later
  for size in start.size..=library.size {
    expect marks_after(turns_of(library[..size])).first() == (0, 1, true)
  }
}
