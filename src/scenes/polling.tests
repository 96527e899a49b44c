// Polling for revisions, and the listings that are ignored.
import server/scenarios { CommandResult, set_disk_fault, wait, write_file }
import ../main { one_machine, sentry, start_sentry, with_sentry }
import ./fake_library {
  builds_on, final_report, list_up_to, r3_is_blamed, script, script_culprit, script_library,
}

with scenarios

table ListingLine | printed: Str {
  empty           | ""
  spaces          | " \t"
  breaks          | "\u{c}\r"
  revision        | " 2 Second"
  complaint       | "fatal: not a git repository"
  vertical_tab    | "\u{b}"
}

type Listing = List<ListingLine> where it.size <= 3

test "watch wakes its idle machines when a revision arrives" {
  with_sentry(() => {
    script_library()
    list_up_to(3)
    process = start_sentry("watch")
    wait(5m)
    expect builds_on("arm") == ["3", "1"] and builds_on("x86") == ["3", "1"]
    list_up_to(8)
    wait(5m)
    expect builds_on("arm")[2] == "8" and builds_on("x86") == ["3", "1", "8"]
    expect sentry("report").stdout.contains("culprit: r6")
    process.signal(:int)
    expect process.wait_for_exit(5s) == 130
  })
}

test "polling goes on during a turn, and the next turn takes the newest revision" {
  with_sentry(() => {
    script_library()
    script(["build"], "", delay: 5m)
    list_up_to(2)
    process = start_sentry("watch")
    for newest in 3..=5 {
      wait(70s)
      list_up_to(newest)
    }

    wait(3m)
    expect builds_on("arm") == ["2", "5"] and builds_on("x86") == ["2", "5"]
    process.signal(:kill)
  })
}

test "watch outlasts a listing that hangs or is damaged, but stops if it can't save one" {
  with_sentry(() => {
    script_library()
    script(["list"], "", delay: 24h)
    process = start_sentry("watch")
    wait(90s)
    script(["list"], "1\noops")
    wait(1m)
    expect process.stderr() == """
      couldn't list the revisions: killed after 60s
      ignored the list of revisions: line 2 doesn't begin with a revision's number

      """

    list_up_to(8)
    wait(5m)
    expect sentry("report").stdout == final_report
    set_disk_fault(:full)
    list_up_to(9)
    expect process.wait_for_exit(2m) == 1 and not builds_on("arm").has("9")
  })
}

test "a listing from a mirror that's far behind gets no innocent revision blamed" {
  with_sentry(() => {
    script_culprit(5, newest: 9)
    script(["list"], "8\n9\n")
    expect sentry("once").exit_code == 0
    script(["list"], "1\n2\n")
    refusal = sentry("once")
    expect not sentry("report").stdout.contains("culprit")
    expect refusal.exit_code == 1 and refusal.stderr.contains("may be missing")
  })
}

test "an empty listing is logged and ignored, so once fails and watch carries on" {
  with_sentry(() => {
    script_culprit(3, newest: 3)
    script(["list"], "\n")
    ignored = "ignored the list of revisions: it's empty\n"
    expect sentry("once") == CommandResult {
      exit_code: 1,
      stderr: "{ignored}sentry: there's no list of revisions to work on\n",
    }

    process = start_sentry("watch")
    wait(30s)
    expect process.stderr() == ignored
    script(["list"], "1\n2\n3\n")
    wait(5m)
    expect sentry("report").stdout == r3_is_blamed
    process.signal(:kill)
  })
}

test "once succeeds just if its listing has a revision and no bad line, whatever it knew before" (
  listing: Listing,
  has_run_before: Bool,
) {
  with_sentry(() => {
    script_culprit(2, newest: 1)
    if has_run_before { expect sentry("once").exit_code == 0 }
    known = scenarios.read_file("state/revisions.txt")
    script(["list"], listing.map(line => line.printed).join("\n"))
    outcome = sentry("once")
    if listing.has(:revision) and not listing.any(line => line is :complaint | :vertical_tab) {
      expect outcome.exit_code == 0 and outcome.stdout.contains("up to r2")
    } else {
      expect outcome.exit_code == 1 and outcome.stdout == ""
      expect outcome.stderr.starts_with("ignored the list of revisions: ")
      expect scenarios.read_file("state/revisions.txt") == known
    }
  })
}

test "a listing may skip numbers and come in any order, but not begin beyond the known ones" {
  with_sentry(() => {
    write_file(
      "sentry.json",
      one_machine.replace(`"list"`, `"list", "policy": {"slowdown_percent": 10}`),
    )
    script(["list"], "35 Drop the cache\n10 Start\n20 Tidy up\n")
    script(["build"], "")
    script(["measure"], "hash 1000\nsort 1000\n")

    // hash is right at the config's threshold, and sort is just beyond it.
    script(["measure", "35"], "hash 1100\nsort 1101\n")
    first = sentry("once")
    expect first.exit_code == 0 and first.stdout == """
      m: measured 3 of 3 revisions, up to r35
        sort: 10.1% slower (1000 -> 1101)
          culprit: r35 Drop the cache

      """

    script(["list"], "37 Too far ahead\n")
    refusal = sentry("once")
    expect refusal.exit_code == 1 and refusal.stdout == "" and refusal.stderr.contains("missing")
  })
}
