// When a slowdown is marked "since recovered".
import server/scenarios { CommandResult }
import ../main { sentry, with_sentry }
import ./fake_library { script, script_culprit }

with scenarios

// Returns the report. A line of `times` is a benchmark, and then its time at r1, r2 and so on.
fn once_up_to(newest: Int, times: Str) -> Text {
  script_culprit(newest + 1, newest)
  rows = times.lines().map(line => line.words().list())
  for revision in 1..=newest {
    script(["measure", "{revision}"], rows.map(row => "{row[0]} {row[revision]}\n").join(""))
  }

  outcome = sentry("once")
  expect outcome.exit_code == 0
  outcome.stdout
}

test "a mended slowdown keeps its mark when a later change slows the same benchmark" {
  times = "sort 1000 1200 1200 1000 1000 1300"
  with_sentry(() => {
    expect once_up_to(3, times) == """
      m: measured 3 of 3 revisions, up to r3
        sort: 20.0% slower (1000 -> 1200)
          culprit: r2

      """
    expect once_up_to(4, times) == """
      m: measured 4 of 4 revisions, up to r4
        sort: 20.0% slower (1000 -> 1200), since recovered
          culprit: r2

      """
    slowed_again = """
      m: measured 6 of 6 revisions, up to r6
        sort: 20.0% slower (1000 -> 1200), since recovered
          culprit: r2
        sort: 30.0% slower (1000 -> 1300)
          culprit: r6

      """
    expect once_up_to(6, times) == slowed_again
    expect sentry("report") == CommandResult { stdout: slowed_again }
  })
}

test "a mend lasts only if two revisions in a row are back, and the slow end is slower than each" {
  times = """
    brief 1000 1200 1200 1200 1000 1300
    drift 1000 1200 1200 1030 1030 1060
    edge  1000 1200 1200 1050 1050 1260
    near  1000 1092 1092 1040 1040 1060
    over  1000 1200 1200 1050 1051 1060
    past  1000 1093 1093 1040 1040 1060
    """
  with_sentry(() => {
    expect once_up_to(3, times) == """
      m: measured 3 of 3 revisions, up to r3
        brief: 20.0% slower (1000 -> 1200)
          culprit: r2
        drift: 20.0% slower (1000 -> 1200)
          culprit: r2
        edge: 20.0% slower (1000 -> 1200)
          culprit: r2
        near: 9.2% slower (1000 -> 1092)
          culprit: r2
        over: 20.0% slower (1000 -> 1200)
          culprit: r2
        past: 9.3% slower (1000 -> 1093)
          culprit: r2

      """
    expect once_up_to(4, times) == """
      m: measured 4 of 4 revisions, up to r4
        brief: 20.0% slower (1000 -> 1200)
          culprit: r2
        drift: 20.0% slower (1000 -> 1200), since recovered
          culprit: r2
        edge: 20.0% slower (1000 -> 1200), since recovered
          culprit: r2
        near: 9.2% slower (1000 -> 1092), since recovered
          culprit: r2
        over: 20.0% slower (1000 -> 1200), since recovered
          culprit: r2
        past: 9.3% slower (1000 -> 1093), since recovered
          culprit: r2

      """
    expect once_up_to(6, times) == """
      m: measured 6 of 6 revisions, up to r6
        brief: 20.0% slower (1000 -> 1200)
          culprit: r2
        drift: 20.0% slower (1000 -> 1200), since recovered
          culprit: r2
        edge: 20.0% slower (1000 -> 1200), since recovered
          culprit: r2
        near: 9.2% slower (1000 -> 1092)
          culprit: r2
        over: 20.0% slower (1000 -> 1200)
          culprit: r2
        past: 9.3% slower (1000 -> 1093), since recovered
          culprit: r2
        brief: 30.0% slower (1000 -> 1300)
          culprit: r6
        edge: 20.0% slower (1050 -> 1260)
          culprit: r6

      """
  })
}
