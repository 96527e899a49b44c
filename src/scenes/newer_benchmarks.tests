// Benchmarks that were added after the baseline.
import exec { Script }
import server/scenarios { CommandResult, write_file }
import ../helpers { listing_of, numbers }
import ../main { sentry, with_sentry }
import ./fake_library { builds_on, hash_blamed_on, script, script_added_hash, steady_turn }

with scenarios

test "a slowdown is found in a benchmark that's newer than the baseline" {
  (added, culprit, newest) = each((2, 3, 3), (20, 60, 100), (20, 21, 100))
  with_sentry(() => {
    script_added_hash(added, culprit, newest)
    first = sentry("once")
    expect first.exit_code == 0 and first.stdout.cut('\n').1 == hash_blamed_on(culprit)
    expect sentry("once") == CommandResult { stdout: first.stdout }
  })
}

test "the search for a benchmark's start steps around a failure, and adding one is no slowdown" {
  with_sentry(() => {
    script_added_hash(4, culprit: 5, newest: 5)
    Exec.register("sh", Script { code: 2 }, ["build", "3"])
    script(["measure", "5"], "hash 1000\nsort 1000\nzip 9000\n")
    expect sentry("once").stdout == """
      m: measured 4 of 5 revisions, up to r5
        hash: 100.0% slower (500 -> 1000)
          culprit: r5

      """
  })
}

test "one turn that leaves a benchmark out doesn't move its start" {
  added = each(1, 2)
  with_sentry(() => {
    script_added_hash(added, culprit: added + 1, newest: added + 1)
    steady_turn(added, "sort 1000")
    expect sentry("once").stdout.cut('\n').1 == hash_blamed_on(added + 1)
  })
}

test "a newest revision that lacks a benchmark gets no second try until a newer one is slow" {
  with_sentry(() => {
    script_added_hash(1, culprit: 2, newest: 2)
    steady_turn(2, "sort 1000")
    expect sentry("once").stdout == "m: measured 2 of 2 revisions, up to r2\n  no slowdowns\n"
    expect builds_on("m") == ["2", "1"]

    script_added_hash(1, culprit: 2, newest: 3)
    expect sentry("once").stdout.cut('\n').1 == hash_blamed_on(2)
  })
}

test "a benchmark that an earlier run never traced back gets its baseline" {
  with_sentry(() => {
    script_added_hash(20, culprit: 60, newest: 100)
    write_file("state/revisions.txt", listing_of(numbers(1, 100)).replace("\n", " \n"))
    write_file(
      "state/machines/m/00000001.json",
      `{"machine":"m","revision":100,"outcome":{"measured":{"sort":[1000,1000,1000],"hash":[1000,1000,1000]}}}`,
    )
    write_file(
      "state/machines/m/00000002.json",
      `{"machine":"m","revision":1,"outcome":{"measured":{"sort":[1000,1000,1000]}},"line":{"max_wait":4,"open":[{"lead":{"subject":"baseline","revision":1},"waited":0}],"fresh_waited":0}}`,
    )
    expect sentry("once").stdout.cut('\n').1 == hash_blamed_on(60)
  })
}
