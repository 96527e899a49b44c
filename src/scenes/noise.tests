// Noisy revisions inside a range, and noisy baselines.
import exec { Script }
import server/scenarios { write_file }
import ../main { sentry, with_sentry }
import ./fake_library { builds_on, disturb, r3_is_blamed, script, script_culprit }
import ./saved_turns { write_turn }

with scenarios

test "a noisy revision inside a range is measured again until it's steady" {
  noisy_turns = each(1, 2)
  with_sentry(() => {
    script_culprit(3, newest: 3)
    disturb(2, noisy_turns)
    expect sentry("once").stdout == r3_is_blamed
  })
}

test "a range that noise left wide in an earlier run is narrowed" {
  with_sentry(() => {
    script_culprit(3, newest: 3)
    write_file("state/revisions.txt", "1 \n2 \n3 \n")
    for at, (revision, time) in [(3, 1200), (1, 1000), (3, 1200)] {
      write_turn("m/0000000{at + 1}.json", "m", revision, time)
    }

    write_file(
      "state/machines/m/00000004.json",
      `{"machine":"m","revision":2,"outcome":{"measured":{"sort":[1000,1300,1000,1300,1000,1300,1000,1300,1000,1300]}},"line":{"max_wait":4,"open":[{"lead":{"subject":{"slowdown":["sort",1,3]},"revision":2},"waited":0}],"fresh_waited":0}}`,
    )
    expect sentry("once").stdout == r3_is_blamed
  })
}

test "a revision that's noisy in three turns is given as the reason for a range" {
  with_sentry(() => {
    script_culprit(3, newest: 3)
    disturb(2, turns: 3)
    expect sentry("once").stdout == """
      m: measured 3 of 3 revisions, up to r3
        sort: 20.0% slower (1000 -> 1200)
          narrowest range: after r1, up to r3 (2 revisions)
          r2 is too noisy to tell

      """
    expect builds_on("m").count(revision => revision == "2") == 3
  })
}

test "once and report both list a noisy revision beside a broken one" {
  with_sentry(() => {
    script_culprit(4, newest: 4)
    disturb(2, turns: 9)
    Exec.register("sh", Script { code: 2 }, ["build", "3"])
    for command in ["once", "report"] {
      expect sentry(command).stdout == """
        m: measured 3 of 4 revisions, up to r4
          sort: 20.0% slower (1000 -> 1200)
            narrowest range: after r1, up to r4 (3 revisions)
            r2 is too noisy to tell
            r3 won't build: exit code 2

        """
    }
  })
}

test "a benchmark that's always noisy doesn't hold up the verdict on another" {
  with_sentry(() => {
    script_culprit(3, newest: 3)
    for (revision, time) in [(1, 1000), (2, 1000), (3, 1200)] {
      disturb(revision, 9, "sort {time}\nhash 400", "sort {time}\nhash 520")
    }

    expect sentry("once").stdout == r3_is_blamed
  })
}

test "a noisy first turn on the baseline hides no slowdown" {
  (newest, culprit) = each((2, 2), (100, 37))
  with_sentry(() => {
    script_culprit(culprit, newest)
    disturb(1, turns: 1)
    expect sentry("once").stdout.lines()[1..]
      == ["  sort: 20.0% slower (1000 -> 1200)", "    culprit: r{culprit}"]
  })
}

test "a baseline that stays noisy gets three turns, and no line if nothing later is slower" {
  with_sentry(() => {
    script_culprit(3, newest: 2)
    for revision in [1, 2] { disturb(revision, turns: 9) }
    expect sentry("once").stdout == "m: measured 2 of 2 revisions, up to r2\n  no slowdowns\n"
    expect builds_on("m") == ["2", "1", "1", "1"]
  })
}

test "a baseline that stays noisy is reported if it may be hiding a slowdown" {
  with_sentry(() => {
    script_culprit(2, newest: 2)
    disturb(1, turns: 9)
    expect sentry("once").stdout
      == "m: measured 2 of 2 revisions, up to r2\n  sort: may be slower, but r1 is too noisy to tell\n"
    expect builds_on("m") == ["2", "1", "1", "1"]
  })
}

test "each benchmark is judged by its own noisy baseline, and the lines are in order of name" {
  with_sentry(() => {
    script_culprit(2, newest: 3)
    disturb(1, 9, "hash 1000\nsort 1000", "hash 1300\nsort 1300")
    disturb(2, 9, "zip 1000\nhash 1050\nsort 1200", "zip 1300\nhash 1050\nsort 1200")
    script(["measure", "3"], "zip 1051\nhash 1050\nsort 1200")
    expect sentry("once").stdout == """
      m: measured 3 of 3 revisions, up to r3
        sort: may be slower, but r1 is too noisy to tell
        zip: may be slower, but r2 is too noisy to tell

      """
  })
}

test "a noisy baseline's line follows the slowdowns, and isn't given for one that begins there" {
  with_sentry(() => {
    script_culprit(2, newest: 2)
    disturb(1, 9, "hash 1000\nsort 1000", "hash 1300\nsort 1300")
    script(["measure", "2"], "hash 1200\nsort 1500")
    for command in ["once", "report"] {
      expect sentry(command).stdout == """
        m: measured 2 of 2 revisions, up to r2
          sort: 50.0% slower (1000 -> 1500)
            culprit: r2
          hash: may be slower, but r1 is too noisy to tell

        """
    }
  })
}
