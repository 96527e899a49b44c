// The evidence that it takes to name a culprit.
import server/scenarios { write_file }
import ../main { sentry, with_sentry }
import ./fake_library { builds_on, disturb, r3_is_blamed, script, script_culprit, steady_turn }
import ./saved_turns { write_turn }

with scenarios

// The library has two revisions. A run of r1 prints `before`, and a run of r2 prints `after`.
fn script_pair(before: Str, after: Str) {
  script_culprit(2, newest: 2)
  script(["measure", "1"], before)
  script(["measure", "2"], after)
}

const not_reproduced = "not reproduced, perhaps because the machine slowed down or failed: after r1, up to r2 (1 revision)"

test "one turn that leaves a benchmark out doesn't cost the culprit" {
  with_sentry(() => {
    script_culprit(3, newest: 3)
    steady_turn(2, "hash 400")
    expect sentry("once").stdout == r3_is_blamed
  })
}

test "a revision isn't blamed against a turn of its own that wasn't slower" {
  with_sentry(() => {
    script_pair("sort 1000", "sort 1100")
    steady_turn(2, "sort 1100")
    disturb(2, turns: 1)
    expect sentry("once").stdout == """
      m: measured 2 of 2 revisions, up to r2
        sort: 10.0% slower (1000 -> 1100)
          too noisy to tell: after r1, up to r2 (1 revision)

      """
    expect builds_on("m") == ["2", "1", "2", "1"]
  })
}

test "each benchmark's noisy turn has to be slower by more than the threshold" {
  with_sentry(() => {
    script_pair("hash 1000\nsort 1000", "hash 1200\nsort 1200")
    steady_turn(2, "hash 1200\nsort 1200")
    disturb(2, 1, "hash 1051\nsort 1050", "hash 1400\nsort 1400")
    for command in ["once", "report"] {
      expect sentry(command).stdout == """
        m: measured 2 of 2 revisions, up to r2
          hash: 20.0% slower (1000 -> 1200)
            culprit: r2
          sort: 20.0% slower (1000 -> 1200)
            too noisy to tell: after r1, up to r2 (1 revision)

        """
    }
  })
}

test "a revision isn't blamed on one lucky turn of its predecessor" {
  with_sentry(() => {
    script_pair("sort 1000", "sort 1000")
    steady_turn(1, "sort 930")
    expect sentry("once").stdout == """
      m: measured 2 of 2 revisions, up to r2
        sort: 7.5% slower (930 -> 1000)
          {not_reproduced}

      """
    expect builds_on("m") == ["2", "1", "2", "1", "1"]
  })
}

test "the predecessor's second turn has to beat the revision's noisy turn too" {
  with_sentry(() => {
    script_pair("sort 1050", "sort 1200")
    steady_turn(1, "sort 1000")
    steady_turn(2, "sort 1200")
    disturb(2, 1, "sort 1100", "sort 1400")
    expect sentry("once").stdout == """
      m: measured 2 of 2 revisions, up to r2
        sort: 20.0% slower (1000 -> 1200)
          {not_reproduced}

      """
  })
}

test "a true slowdown is still blamed after a lucky turn of the predecessor" {
  with_sentry(() => {
    script_pair("sort 1000", "sort 1200")
    steady_turn(1, "sort 930")
    expect sentry("once").stdout == """
      m: measured 2 of 2 revisions, up to r2
        sort: 29.0% slower (930 -> 1200)
          culprit: r2

      """
  })
}

test "a disturbed second turn of the predecessor doesn't cost the culprit" {
  with_sentry(() => {
    script_culprit(3, newest: 3)
    steady_turn(2, "sort 1000")
    disturb(2, turns: 1)
    expect sentry("once").stdout == r3_is_blamed
  })
}

test "a disturbed turn of the culprit doesn't clear it" {
  with_sentry(() => {
    script_culprit(2, newest: 2)
    steady_turn(2, "sort 1200")
    disturb(2, 1, "sort 1200", "sort 1560")
    expect sentry("once").stdout == """
      m: measured 2 of 2 revisions, up to r2
        sort: 20.0% slower (1000 -> 1200)
          culprit: r2

      """
  })
}

test "a predecessor's only turn doesn't cost the culprit, even if it looks undisturbed" {
  with_sentry(() => {
    script_pair("sort 1000", "sort 1100")
    steady_turn(1, "sort 1045")
    steady_turn(2, "sort 1100")
    disturb(2, 9, "sort 1085", "sort 1105")
    expect sentry("once").stdout == """
      m: measured 2 of 2 revisions, up to r2
        sort: 10.0% slower (1000 -> 1100)
          culprit: r2

      """
  })
}

test "a culprit that an earlier run named on one fast turn faces the same rule" {
  (time, verdict) = each((930, "culprit: r2"), (1000, not_reproduced))
  with_sentry(() => {
    script_pair("sort {time}", "sort 1000")
    write_file("state/revisions.txt", "1 \n2 \n")
    write_turn("m/00000001.json", "m", 2, 1000)
    write_turn("m/00000002.json", "m", 1, 930)
    write_turn("m/00000003.json", "m", 2, 1000)
    expect sentry("report").stdout.lines()[2]
      == "    still confirming: after r1, up to r2 (1 revision)"
    expect sentry("once").stdout.lines()[2] == "    {verdict}"
  })
}
