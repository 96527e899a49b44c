// Revisions that `skip_markers` marks.
import server/scenarios { CommandResult, wait }
import ../helpers { listing_of, numbers }
import ../main { sentry, start_sentry, two_machines, with_sentry }
import ./fake_library {
  builds_on, hash_blamed_on, script, script_added_hash, script_culprit, script_library, set_markers,
}
import ./saved_turns { write_turn }

with scenarios

const ends_in_docs = """
  1 Start
  2 Inline the comparator
  3 Reuse the buffer
  4 [docs] Fix a typo
  5 Reword the guide [docs]
  """

// Lists the revisions up to `newest`, and marks some of them.
fn mark_docs(marked: [Int], newest: Int) {
  set_markers(`"[docs]"`)
  script(["list"], listing_of(numbers(1, newest), marked))
}

test "marks follow the current titles and config" {
  with_sentry(() => {
    script_culprit(6, newest: 5)
    set_markers(`"[docs]"`)
    script(["list"], ends_in_docs)
    expect sentry("once").stdout
      == "m: measured 2 of 5 revisions, up to r3, 2 skipped\n  no slowdowns\n"

    script(["list"], ends_in_docs.replace("[docs] Fix", "Fix"))
    expect sentry("once").stdout
      == "m: measured 3 of 5 revisions, up to r4, 1 skipped\n  no slowdowns\n"

    set_markers("")
    expect sentry("once").stdout == "m: measured 4 of 5 revisions, up to r5\n  no slowdowns\n"

    set_markers(`"[docs]", "Inline"`)
    expect sentry("report").stdout
      == "m: measured 4 of 5 revisions, up to r5, 1 skipped\n  no slowdowns\n"
  })
}

test "a listing whose revisions are all marked is no error" {
  with_sentry(() => {
    set_markers(`"[docs]"`)
    script(["list"], "1 [docs] Begin the guide\n2 [docs] Fix a typo\n")
    expect sentry("once") == CommandResult { stdout: "m: nothing measured yet, 2 skipped\n" }
  })
}

test "each machine skips just what it hasn't measured, and watch wakes for a reworded title" {
  with_sentry(() => {
    script_library()
    set_markers(`"[docs]"`, two_machines)
    script(["list"], ends_in_docs)
    write_turn("arm/1.json", "arm", 4, 100)
    process = start_sentry("watch")
    wait(5m)
    expect builds_on("arm") == ["1"] and builds_on("x86") == ["3", "1"]
    expect sentry("report").stdout.lines().filter(line => line.contains("skipped")) == [
      "arm: measured 2 of 5 revisions, up to r4, 1 skipped",
      "x86: measured 2 of 5 revisions, up to r3, 2 skipped",
    ]

    script(["list"], ends_in_docs.replace("[docs] Fix", "Fix"))
    wait(5m)
    expect builds_on("arm") == ["1"] and builds_on("x86") == ["3", "1", "4"]
    process.signal(:kill)
  })
}

test "a slowdown is tracked to its culprit without building a skipped revision" {
  with_sentry(() => {
    script_culprit(4, newest: 12)
    mark_docs([1, 5, 6, 7, 8, 9, 10, 12], newest: 12)
    expect sentry("once").stdout == """
      m: measured 4 of 12 revisions, up to r11, 8 skipped
        sort: 20.0% slower (1000 -> 1200)
          culprit: r4

      """
  })
}

test "a culprit's marked predecessor is measured, and no other skipped revision" {
  with_sentry(() => {
    script_culprit(6, newest: 7)
    mark_docs([2, 3, 4, 5, 7], newest: 7)
    expect sentry("once").stdout == """
      m: measured 3 of 7 revisions, up to r6, 4 skipped
        sort: 20.0% slower (1000 -> 1200)
          culprit: r6

      """
  })
}

test "a marked revision that slows a benchmark is blamed, and not the unmarked one after it" {
  with_sentry(() => {
    script_culprit(3, newest: 7)
    mark_docs([2, 3, 4, 5, 7], newest: 7)
    expect sentry("once").exit_code == 0
    expect sentry("alerts") == CommandResult {
      exit_code: 3,
      stdout: "culprit: r3 [docs]\n  m sort: 20.0% slower (1000 -> 1200)\n",
    }
  })
}

test "a slowdown is found right after a marked revision added its benchmark" {
  with_sentry(() => {
    script_added_hash(3, culprit: 4, newest: 5)
    mark_docs([3], newest: 5)
    expect sentry("once").stdout.ends_with(hash_blamed_on(4))
  })
}
