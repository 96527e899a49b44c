// These tests play a machine against a made-up library whose true culprits are known.
import ./evidence { Status }
import ./helpers {
  broken, history_of, hunches_in, listing_of, measured, numbers, revisions_up_to, sampled, timed,
  unsteady, with_old_benchmark, without_sort,
}
import ./history { Turn }
import ./regressions
import ./timings { Samples }

type Lab { line: Schedule = Schedule(4), past: History = history_of([]) }

// `measure` gets the revision and the turn's number. Returns false if there was nothing to do.
fn Lab.step(edit self, list: Revisions, measure: fn(Int, Int) -> Turn) -> Bool {
  job = next_job(edit @line, list, @past, Policy {}) else return false
  expect @line.open.size < 2 or @line.open[0].lead.subject != @line.open[1].lead.subject
  @past.add(measure(job.revision(), @past.turn_count))
  true
}

fn Lab.work_until_idle(edit self, list: Revisions, measure: fn(Int, Int) -> Turn) {
  while @step(list, measure) { expect @past.turn_count < 2000 }
}

// Returns the ends and the status of each finding.
fn Lab.results(self, list: Revisions) -> List<(Int, Int, Status)> {
  findings.of(list, @past, Policy {})
    .map(each => (each.slowdown.good.revision, each.slowdown.bad.revision, each.status))
}

// Each culprit adds far more than the threshold.
fn time_at(revision: Int, culprits: [Int]) -> Int {
  100 + 30 * Set.of(culprits).count(culprit => culprit <= revision)
}

test "one culprit among 1,024 revisions takes at most 17 turns" {
  culprit = each(1, 2, 333, 512, 1023, 1024)
  list = revisions_up_to(1024)
  var lab = Lab {}
  lab.work_until_idle(list, (revision, _) => timed(revision, time_at(revision, [culprit])))
  expect lab.results(list) == [(culprit - 1, culprit, :culprit)]

  // The newest twice, the baseline three times, ten halvings and two confirmations.
  expect lab.past.turn_count <= 17
}

type Number = Int where 1 <= it <= 30
type Batch = Int where 1 <= it <= 30

test "every slowdown ends at the narrowest range that builds" (
  culprits: Set<Number>,
  unbuildable: Set<Number>,
  arriving_per_turn: Batch,
) {
  times = times_with(culprits)
  lab = follow_library(arriving_per_turn, (revision, _) => turn_for(revision, times, unbuildable))
  expect lab.results(revisions_up_to(30)) == true_results(times, unbuildable)
}

fn times_with(culprits: Set<Number>) -> List<Int> {
  steps = culprits.keys().first_items(8).sorted()
  List.filled_by(31, revision => time_at(revision, steps))
}

// Works while revisions 0 to 30 arrive, and then until there's nothing left to do.
fn follow_library(
  arriving_per_turn: Batch,
  measure: fn(Int, Int) -> Turn,
  marked: [Int] = [],
) -> Lab {
  var lab = Lab {}, list = Revisions(["[docs]"])
  for newest in 0..31 {
    _ = list.merge(listing_of([newest], marked))
    if newest % arriving_per_turn == 0 { _ = lab.step(list, measure) }
  }

  lab.work_until_idle(list, measure)
  lab
}

// `unspoiled` is the turns that the lab took, as they'd have been if nothing had gone wrong.
data Play { lab: Lab, unspoiled: List<Turn>, spoiled_revision: Revision? }

// Follows the library once for each of its turns, with just that one spoiled, and last with none.
// `usual` and `spoil` each get a revision.
fn spoil_each_turn(
  arriving_per_turn: Batch,
  usual: fn(Int) -> Turn,
  spoil: fn(Int) -> Turn,
  marked: [Int] = [],
) -> List<Play> {
  var plays = List<Play>()
  for spoiled_turn in 0..2000 {
    var unspoiled = List<Turn>()
    lab = follow_library(arriving_per_turn, (revision, turn) => {
      unspoiled.push(usual(revision))
      if turn == spoiled_turn { spoil(revision) } else { usual(revision) }
    }, marked)

    spoiled_revision = unspoiled.get(spoiled_turn)?.revision
    plays.push(Play { lab, unspoiled, spoiled_revision })
    if spoiled_revision is none { break }
  }

  plays
}

fn Play.results(self) -> List<(Int, Int, Status)> { @lab.results(revisions_up_to(30)) }

fn true_results(times: [Int], unbuildable: Set<Number>) -> List<(Int, Int, Status)> {
  var expected = List<(Int, Int, Status)>(), good = 0
  for bad in 1..=30 {
    if unbuildable.has(bad) { continue }
    if times[bad] > times[good] {
      expected.push((good, bad, if bad == good + 1 { :culprit } else { :range(none) }))
    }

    good = bad
  }

  expected
}

fn turn_for(revision: Int, times: [Int], unbuildable: Set<Number>) -> Turn {
  if unbuildable.any(each => each == revision) { return broken(revision) }
  timed(revision, times[revision])
}

test "one turn that fails by bad luck changes no verdict, whenever it falls" (
  culprits: Set<Number>,
  unbuildable: Set<Number>,
  arriving_per_turn: Batch,
) {
  times = times_with(culprits)
  plays = spoil_each_turn(
    arriving_per_turn,
    revision => turn_for(revision, times, unbuildable),
    revision => broken(revision),
  )
  for play in plays { expect play.results() == true_results(times, unbuildable) }
}

type Delay = Int where 0 <= it <= 60
type Spread = Int where 4 <= it <= 60

// In percent, what a disturbance adds to every run, and how much more to one or two of the three.
data Disturbance { delay: Delay, spread: Spread, slows_most_runs: Bool }

fn disturbed(revision: Int, time: Int, noise: Disturbance) -> Turn {
  low = time * (100 + noise.delay) / 100
  high = low * (100 + noise.spread) / 100
  sampled(revision, [low, if noise.slows_most_runs { high } else { low }, high])
}

test "one noisy turn changes no verdict, whenever it falls" (
  culprits: Set<Number>,
  unbuildable: Set<Number>,
  arriving_per_turn: Batch,
  noise: Disturbance,
) {
  times = times_with(culprits)
  plays = spoil_each_turn(
    arriving_per_turn,
    revision => turn_for(revision, times, unbuildable),
    revision => {
      clean = turn_for(revision, times, unbuildable)
      if clean.outcome is :failed(_) { clean } else { disturbed(revision, times[revision], noise) }
    },
  )

  for play in plays { expect play.results() == true_results(times, unbuildable) }
}

type Mishap = failure | omission | noise(Disturbance)

// Every revision has an old benchmark, and those from `added` on have sort too.
data Library { times: List<Int>, unbuildable: Set<Number>, added: Int, marked: List<Int> = [] }

// Returns the newest revision that builds and isn't marked. No later one is ever measured.
fn Library.newest(self) -> Int {
  var newest = 30
  while @marked.has(newest) or @unbuildable.any(each => each == newest) { newest -= 1 }
  newest
}

fn Library.turn(self, revision: Int, mishap: Mishap? = none) -> Turn {
  clean = with_old_benchmark(turn_for(revision, @times, @unbuildable))
  if clean.outcome is :failed(_) or mishap is some(:failure) { return broken(revision) }
  if revision < @added { return without_sort(revision) }
  match mishap {
    some(:noise(noise)) => with_old_benchmark(disturbed(revision, @times[revision], noise))
    // If the newest revision leaves it out, nothing tells that from its removal.
    some(:omission) if revision != @newest() => without_sort(revision)
    else => clean
  }
}

fn Library.expect_true_results(self, arriving_per_turn: Batch, mishap: Mishap) {
  expected = true_results(@times, @unbuildable)
    .filter(((good, bad, _)) => good >= @added and bad <= @newest())
  plays = spoil_each_turn(
    arriving_per_turn,
    revision => @turn(revision),
    revision => @turn(revision, mishap),
    @marked,
  )
  for play in plays { expect play.results() == expected }
}

test "slowdowns are found in a benchmark of any age, whichever turn goes wrong" (
  added: Number,
  culprits: Set<Number>,
  unbuildable: Set<Number>,
  arriving_per_turn: Batch,
  mishap: Mishap,
) {
  library = Library { times: times_with(culprits), unbuildable, added }
  library.expect_true_results(arriving_per_turn, mishap)
}

test "one noisy turn doesn't cost a culprit whose own turns differ a little" {
  list = revisions_up_to(2)
  for spread in 4..=20 {
    for noisy_turn in 0..10 {
      var lab = Lab {}
      lab.work_until_idle(list, (revision, turn) => {
        time = if revision == 2 { 1200 } else { 1000 }
        if turn == noisy_turn {
          return disturbed(revision, time, Disturbance { delay: 0, spread, slows_most_runs: false })
        }

        if revision == 2 and turn > 0 { return sampled(2, [1180, 1180, 1203]) }
        timed(revision, time)
      })

      expect lab.results(list) == [(1, 2, :culprit)]
    }
  }
}

// Carries on from `turns` until there's nothing left to do. Revision n takes `times[n]`.
fn results_after(turns: [Turn], times: [Int]) -> List<(Int, Int, Status)> {
  list = revisions_up_to(times.size - 1)
  var lab = Lab { past: history_of(turns) }
  lab.work_until_idle(list, (revision, _) => timed(revision, times[revision]))
  lab.results(list)
}

test "a noisy turn on a revision that mended a slowdown doesn't hide its return" {
  turns = [timed(0, 1000), timed(1, 1200), timed(2, 1200), unsteady(3, 1000)]
  expect results_after(turns, [1000, 1200, 1200, 1000, 1200])
    == [(0, 1, :culprit), (3, 4, :culprit)]
}

test "a noisy turn on a range's good end doesn't keep it wide" {
  noisy = each(sampled(1, [1000, 1000, 1100]), sampled(1, [1075, 1075, 1100]))
  expect results_after([timed(3, 1160), noisy], [1150, 1000, 1125, 1160]) == [(1, 2, :culprit)]
}

test "a noisy turn after a blip doesn't hide the gradual slowdown around it" {
  turns = [timed(0, 1000), timed(1, 1200), sampled(2, [1030, 1300, 1300])]
  expect results_after(turns, [1000, 1200, 1030, 1060]) == [(0, 3, :range(none))]
}

// Returns the ends of each slowdown that the turns show.
fn slowdowns_in(turns: [Turn]) -> List<(Int, Int)> {
  found = Lab { past: history_of(turns) }.results(revisions_up_to(30))
  found.map(((good, bad, _)) => (good, bad))
}

type Level = Int where 0 <= it <= 8

// Which revisions get measured depends on the noise, so the run is compared with the same turns
// undisturbed. Only the fastest run tells of a speedup, so this noise leaves one run alone.
test "one noisy turn hides nothing in a library that also gets faster" (
  levels: [Level; 10],
  arriving_per_turn: Batch,
  spread: Spread,
  slows_most_runs: Bool,
) {
  times = List.filled_by(31, revision => 1000 + 30 * levels[revision * 10 / 31])
  noise = Disturbance { delay: 0, spread, slows_most_runs }
  plays = spoil_each_turn(
    arriving_per_turn,
    revision => timed(revision, times[revision]),
    revision => disturbed(revision, times[revision], noise),
  )
  for play in plays {
    results = play.results()
    for (good, bad) in slowdowns_in(play.unspoiled) {
      expect results.has((good, bad, if bad == good + 1 { :culprit } else { :range(none) }))
    }
  }
}

// The spoiled turn takes `percent` of the usual time in every run, so that it looks steady.
fn scale_each_turn(times: [Int], arriving_per_turn: Batch, percent: Int) -> List<Play> {
  spoil_each_turn(
    arriving_per_turn,
    revision => timed(revision, times[revision]),
    revision => timed(revision, times[revision] * percent / 100),
  )
}

type Luck = Int where 1 <= it <= 60

test "one lucky turn never gets an innocent revision blamed, whenever it falls" (
  culprits: Set<Number>,
  arriving_per_turn: Batch,
  percent_faster: Luck,
) {
  times = times_with(culprits)
  for play in scale_each_turn(times, arriving_per_turn, 100 - percent_faster) {
    for (good, bad, status) in play.results() {
      expect status != :culprit or times[bad] > times[good]
    }
  }
}

// The machine takes half as long again for `length` turns from `start`.
fn in_spell(revision: Int, turn: Int, culprits: [Int], start: Int, length: Int) -> Turn {
  time = time_at(revision, culprits)
  timed(revision, if start <= turn < start + length { time * 3 / 2 } else { time })
}

test "no slow spell gets an innocent revision blamed, at any time" {
  for culprit in [1, 7, 12, 16, 99] {
    for start in 0..12 {
      for length in [1, 2, 3, 4, 5, 7, 10, 9999] {
        var lab = Lab {}, list = revisions_up_to(16)
        for turn in 0..60 {
          if turn % 5 == 4 { _ = list.merge("{list.numbers.size}") }
          _ = lab.step(list, (revision, at) => in_spell(revision, at, [culprit], start, length))
          expect lab.results(list).all(((_, bad, status)) => status != :culprit or bad == culprit)
        }
      }
    }
  }
}

test "the true culprit is found once a slow spell has passed" {
  for culprit in [1, 7, 12, 16] {
    for start in 0..12 {
      for length in 1..10 {
        var lab = Lab {}, list = revisions_up_to(16)
        for _ in 0..20 {
          lab.work_until_idle(
            list,
            (revision, at) => in_spell(revision, at, [culprit], start, length),
          )
          _ = list.merge("{list.numbers.size}")
        }

        expect lab.results(list) == [(culprit - 1, culprit, :culprit)]
      }
    }
  }
}

test "a flood of revisions doesn't stop an investigation, nor the other way round" {
  var lab = Lab {}, list = Revisions(), fresh_wait = 0
  for turn in 0..100 {
    for number in turn * 10..turn * 10 + 10 { _ = list.merge("{number}") }
    _ = lab.step(list, (revision, _) => timed(revision, time_at(revision, [3, 104, 105, 217])))
    fresh_wait = if lab.past.measured.has(turn * 10 + 9) { 0 } else { fresh_wait + 1 }
    expect fresh_wait <= 1
  }

  expect lab.results(list) == [3, 104, 105, 217].map(bad => (bad - 1, bad, Status.culprit))
  expect hunches_in(lab.past).is_empty()
}

test "whatever the timings are, the work comes to an end" (times: List<u8>) {
  var lab = Lab {}
  lab.work_until_idle(revisions_up_to(20), (revision, turn) => {
    time = if times.is_empty() { 0 } else { Int(times[turn % times.size]) }
    if time == 0 { broken(revision) } else { timed(revision, time) }
  })
}

// In steps of 3%: how far a turn's faster runs are above the usual time, and its slowest above
// those.
data Jitter { offset: Level, spread: Level }

// Each investigation's turns add to the others' evidence, so they could keep each other going.
test "however several benchmarks jitter, the work comes to an end" (
  first_turns: List<[Jitter?; 3]>,
  later_turns: [[Jitter?; 3]; 4],
) {
  var lab = Lab {}
  lab.work_until_idle(revisions_up_to(3), (revision, turn) => {
    var benchmarks = List<(Text, Samples)>()
    for number, drawn in first_turns.get(turn) else later_turns[revision] {
      jitter = drawn else continue
      low = 1000 + 60 * revision + 30 * jitter.offset
      benchmarks.push(("b{number}", [low, low, low + 30 * jitter.spread]))
    }

    if benchmarks.is_empty() { return broken(revision) }
    measured(revision, benchmarks)
  })
}

test "however noisy the turns are, the work ends with each range's noise tried three times" (
  culprits: Set<Number>,
  arriving_per_turn: Batch,
  noises: List<Disturbance?>,
) {
  times = times_with(culprits)
  lab = follow_library(arriving_per_turn, (revision, turn) => {
    noise = if noises.is_empty() { none } else { noises[turn % noises.size] }
    disturbed(revision, times[revision], noise else return timed(revision, times[revision]))
  })

  for finding in findings.of(revisions_up_to(30), lab.past, Policy {}) {
    for point in finding.slowdown.between {
      expect point.band.is_steady(Policy {}) or lab.past.turns_on(point.revision).size >= 3
    }
  }
}

test "ranges that noise makes overlap don't give one slowdown both places in the line" {
  noises = [
    Disturbance { delay: 24, spread: 4, slows_most_runs: false },
    Disturbance { delay: 0, spread: 18, slows_most_runs: true },
    Disturbance { delay: 5, spread: 13, slows_most_runs: false },
  ]

  // `Lab.step` checks the line at each turn.
  lab = follow_library(1, (revision, turn) => {
    time = time_at(revision, [4, 10])
    disturbed(revision, time, noises.get(turn % 4) else return timed(revision, time))
  })

  expect lab.line.open.is_empty()
}

test "repeats share the turns with a flood of revisions, like any investigation" {
  var lab = Lab {
    past: history_of([timed(2, 120), timed(0, 100), timed(2, 120), unsteady(1, 100)]),
  }

  for newest in 3..15 {
    _ = lab.step(revisions_up_to(newest), (revision, _) => {
      if revision == 1 {
        unsteady(1, 100)
      } else {
        timed(revision, if revision == 0 { 100 } else { 120 })
      }
    })
  }

  // Each of the two repeats waits its limit of four turns.
  expect lab.past.turns_on(1) == [3, 8, 13]
}

test "the queue opens oldest first, whichever benchmark was printed first" {
  list = revisions_up_to(12)
  var lab = Lab { line: Schedule(1) }, opened = List<Text>()
  for revision in [12, 12, 8, 4, 0] { lab.past.add(three_slowdowns(revision)) }
  while lab.step(list, (revision, _) => three_slowdowns(revision)) {
    if lab.line.open[0].lead.subject is :slowdown(benchmark, _, _) { opened.push(benchmark) }
  }

  opened.dedup()
  expect opened == ["early", "middle", "late"]
}

fn three_slowdowns(revision: Int) -> Turn {
  culprits: List<(Text, Int)> = [("late", 11), ("early", 3), ("middle", 7)]
  measured(
    revision,
    culprits.map(((name, culprit)) => (name, List.filled(3, time_at(revision, [culprit])))),
  )
}

// Each revision in `starts` adds a benchmark.
fn growing_suite(revision: Int, starts: [Int]) -> Turn {
  added = numbers(0, starts.size - 1).filter(number => starts[number] <= revision)
  with_old_benchmark(measured(revision, added.map(number => ("b{number}", [100, 100, 100]))))
}

test "benchmarks that were added together among 1,024 revisions share at most 16 turns" {
  added = each(1, 2, 333, 512, 1023, 1024)
  list = revisions_up_to(1024)
  var lab = Lab {}
  lab.work_until_idle(list, (revision, _) => growing_suite(revision, List.filled(20, added)))
  expect lab.past.measured.has(added) and lab.results(list).is_empty()

  // The newest, the oldest three times, ten halvings, a second try and a repeat of the start.
  expect lab.past.turn_count <= 16
}

test "all the baselines share one place in line, and are found despite a flood of revisions" {
  starts = [3, 14, 15, 92]
  var lab = Lab {}, list = Revisions(), fresh_wait = 0
  for turn in 0..200 {
    for number in turn * 10..turn * 10 + 10 { _ = list.merge("{number}") }
    _ = lab.step(list, (revision, _) => growing_suite(revision, starts))
    fresh_wait = if lab.past.measured.has(turn * 10 + 9) { 0 } else { fresh_wait + 1 }
    expect fresh_wait <= 1 and lab.line.open.size <= 1
  }

  expect starts.all(start => lab.past.measured.has(start))
}

test "the work comes to an end even if every revision adds a benchmark" {
  starts = numbers(1, 40)
  var lab = Lab {}
  lab.work_until_idle(revisions_up_to(40), (revision, _) => growing_suite(revision, starts))
  expect lab.past.measured.size == 41
}

fn marked_by(marks: [Bool; 29]) -> List<Int> {
  numbers(1, 29).filter(revision => marks[revision - 1])
}

test "marks between the baseline and the newest revision change no verdict, whichever turn goes wrong" (
  marks: [Bool; 29],
  added: Number?,
  culprits: Set<Number>,
  unbuildable: Set<Number>,
  arriving_per_turn: Batch,
  noise: Disturbance?,
) {
  library = Library {
    times: times_with(culprits),
    unbuildable,
    added: added else 0,
    marked: marked_by(marks),
  }

  mishap: Mishap = if noise is some(disturbance) { :noise(disturbance) } else { :failure }
  library.expect_true_results(arriving_per_turn, mishap)
}

test "if no marked revision is a culprit, the only ones measured are culprits' predecessors" (
  marks: [Bool; 29],
  culprits: Set<Number>,
  arriving_per_turn: Batch,
) {
  times = times_with(culprits)
  marked = marked_by(marks).filter(revision => times[revision] == times[revision - 1])
  lab = follow_library(arriving_per_turn, (revision, _) => timed(revision, times[revision]), marked)
  for revision in marked {
    expect lab.past.measured.has(revision) == (times[revision + 1] > times[revision])
  }
}

// read and write rise by 4.5% twice, and their runs vary by 2.5%. sort doubles at r900.
fn slightly_noisy(revision: Int) -> Turn {
  low = 1000 + 45 * [200, 800].count(rise => rise <= revision)
  noisy: Samples = [low, low + 25, low]
  sort: Samples = List.filled(3, if revision < 900 { 1000 } else { 2000 })
  measured(revision, [("read", noisy), ("write", noisy), ("sort", sort)])
}

test "a gradual slowdown in a slightly noisy benchmark is halved, and holds up no other" {
  list = revisions_up_to(1000)
  var lab = Lab {}
  while lab.step(list, (revision, _) => slightly_noisy(revision)) {
    expect lab.past.turn_count <= 150
  }

  expect lab.results(list)
    == [(199, 800, :range(none)), (199, 800, :range(none)), (899, 900, :culprit)]
}

// From r200 to r800, the time rises this many times by the same amount, and by `percent` in all.
type Rises = Int where 4 <= it <= 600
type Growth = Int where 12 <= it <= 16
data Slope { rises: Rises, percent: Growth }

fn Slope.time_at(self, revision: Int) -> Int {
  risen = (revision - 200).clamp(0, 600) * @rises / 600
  100_000 + 1000 * @percent * risen / @rises
}

type Permille = Int where 0 <= it <= 60

test "a gradual slowdown is halved, whatever its shape and however much its runs vary" (
  slope: Slope,
  spread: Permille,
) {
  list = revisions_up_to(1000)
  var lab = Lab {}
  lab.work_until_idle(list, (revision, _) => {
    low = slope.time_at(revision)
    sampled(revision, [low, low + low * spread / 1000, low])
  })

  results = lab.results(list)
  expect results.all(((_, _, status)) => status is :range(none))
  expect lab.past.turn_count <= 150 * results.size
}

type Step = Int where 6 <= it <= 30
type Percentage = Int where 0 <= it <= 30

// A noisy revision has runs above its true time. After the culprit, it has some below that too, as
// far down as the time before the culprit.
test "a culprit is found among any revisions that stay noisy, if it and its predecessor aren't" (
  culprit: Number,
  step: Step,
  noises: [(Percentage, Percentage)?; 29],
  arriving_per_turn: Batch,
) {
  lab = follow_library(arriving_per_turn, (revision, _) => {
    time = if revision < culprit { 1000 } else { 1000 + 10 * step }
    if revision == culprit or revision == culprit - 1 { return timed(revision, time) }
    some(some((below, above))) = noises.get(revision - 1) else return timed(revision, time)
    sampled(revision, [max(time - 10 * below, 1000), time, time + 10 * above])
  })

  expect lab.results(revisions_up_to(30)).has((culprit - 1, culprit, :culprit))
}

// r3 is 8% slower than r1 and r2, except that r2's first turns take `disturbed_time`.
fn results_with_slow_predecessor(disturbed_time: Int, turns: Int) -> List<(Int, Int, Status)> {
  var lab = Lab {}, list = Revisions(), left = turns
  _ = list.merge("1\n2\n3\n")
  lab.work_until_idle(list, (revision, _) => {
    if revision != 2 or left == 0 {
      return timed(revision, if revision == 3 { 1080 } else { 1000 })
    }

    left -= 1
    timed(2, disturbed_time)
  })

  lab.results(list)
}

test "one slow turn of the predecessor doesn't cost the culprit, however slow it is" {
  time = each(1028, 1029, 1040, 1050, 1051, 1080, 1300)
  expect results_with_slow_predecessor(time, turns: 1) == [(2, 3, :culprit)]
}

test "a predecessor that's always part of the way up leaves a range" {
  expect results_with_slow_predecessor(1040, turns: 99) == [(1, 3, :range(none))]
}

// What a revision adds to the time of the one before it, in percent.
table Rise | percent: Int {
  flat     | 0
  slight   | 2
  small    | 6
  medium   | 8
  large    | 30
}

type Slowing = Int where 1 <= it <= 12

// Nothing hints at a revision's true speed if the slowed turn is the only one of the baseline, or
// of a revision that gained speed. NOTES.md has that as the exception to its rule on one noisy
// turn.
fn Play.is_excused(self, times: [Int]) -> Bool {
  slowed = @spoiled_revision else return false
  if @lab.past.turns_on(slowed).size > 1 { return false }
  previous = @lab.past.measured.keys().filter(other => other < slowed).max() else return true
  times[slowed] < times[previous]
}

test "one turn that's slowed evenly costs no culprit, whenever it falls" (
  rises: [(Number, Rise); 5],
  arriving_per_turn: Batch,
  percent: Slowing,
) {
  rise_at = Map.of_pairs(rises)
  var times: List<Int> = [10_000]
  for revision in 1..=30 {
    times.push(times[revision - 1] * (100 + (rise_at.get(revision)?.percent else 0)) / 100)
  }

  for play in scale_each_turn(times, arriving_per_turn, 100 + percent) {
    if play.is_excused(times) { continue }
    results = play.results()
    for revision, rise in rise_at {
      expect results.has((revision - 1, revision, :culprit)) == (rise.percent > 5)
    }
  }
}

test "one turn that's slowed evenly hides no step in a library that also gets faster" (
  levels: [Level; 10],
  arriving_per_turn: Batch,
  percent: Slowing,
) {
  times = List.filled_by(31, revision => 1000 + 30 * levels[revision * 10 / 31])
  for play in scale_each_turn(times, arriving_per_turn, 100 + percent) {
    if play.is_excused(times) { continue }
    results = play.results()
    for (good, bad) in slowdowns_in(play.unspoiled) {
      expect bad > good + 1 or results.has((good, bad, :culprit))
    }
  }
}

test "a slow turn doesn't hide a step that was mended, inside a wider gradual rise" {
  times = [1000, 1030, 1060, 1060, 1120, 1120, 1030, 1060]
  turns = List.filled_by(
    8,
    revision => timed(revision, if revision == 3 { 1091 } else { times[revision] }),
  )
  expect results_after(turns, times).has((3, 4, :culprit))
}

test "a gradual slowdown that one lucky turn only just shows is confirmed over a wider range" {
  var lab = Lab {}, list = Revisions()
  _ = list.merge("1\n2\n3\n4\n")
  lab.work_until_idle(list, (revision, turn) => {
    timed(revision, if turn == 1 { 1000 } else { [1002, 1025, 1051, 1070][revision - 1] })
  })

  expect lab.past.turns_on(1)[0] == 1 and lab.results(list) == [(1, 4, :range(none))]
}

test "a rise of 10% whose runs vary by 0.2% ends in a range, whatever the seed" {
  newest = each(100, 1000)
  list = revisions_up_to(newest)
  for seed in 1..=40 {
    var lab = Lab {}, state = seed
    lab.work_until_idle(list, (revision, _) => {
      sampled(revision, List.filled_by(3, _ => {
        state = (state * 1103515245 + 12345) % 2147483648
        100_000 + revision * 10_000 / newest + state / 65536 % 200
      }))
    })

    expect lab.results(list) is [(_, _, :range(none))]
  }
}

// In tenths of a percent, what a turn adds to the true time. The default policy is for up to 1%.
type Wobble = Int where 0 <= it <= 10

fn wobbly(revision: Int, time: Int, wobbles: [Wobble], turn: Int) -> Turn {
  timed(revision, time + time * wobbles[turn % wobbles.size] / 1000)
}

fn Lab.has_alert(self, list: Revisions) -> Bool {
  regressions.of(list, @past, Policy {}).any(regression => regression.verdict is not :unconfirmed)
}

// In tenths of a percent. Many are near the threshold, and any two are well beyond it.
type Climb = Int where 40 <= it <= 55
type Length = Int where 1 <= it <= 10

test "a lasting gradual slowdown ends in an alert, however the turns wobble" (
  climbs: [(Climb, Length); 2],
  wobbles: [Wobble; 23],
  arriving_per_turn: Batch,
) {
  var times: List<Int> = List.filled(5, 100_000)
  for (climb, length) in climbs {
    from = times[times.size - 1]
    for step in 1..=length { times.push(from + from * climb * step / length / 1000) }
  }

  times.grow_to(31, times[times.size - 1])
  lab = follow_library(arriving_per_turn, (revision, turn) => {
    wobbly(revision, times[revision], wobbles, turn)
  })

  // Noise can pass for the recovery of a step that's right at the threshold, as README.md says.
  list = revisions_up_to(30)
  expect lab.has_alert(list) or lab.results(list).any(((_, _, status)) => status is :culprit)
}

test "a machine that turns slow, at once or by degrees, raises no alert and wastes few turns" (
  start: Number,
  length: Length,
  percent: Percentage,
  wobbles: [Wobble; 23],
) {
  var lab = Lab {}, list = Revisions()
  for newest in 0..=40 {
    _ = list.merge("{newest}")
    while lab.step(list, (revision, turn) => {
      time = 100_000 + 1000 * percent * (turn - start).clamp(0, length) / length
      wobbly(revision, time, wobbles, turn)
    }) {
      expect not lab.has_alert(list) and lab.past.turn_count <= 120
    }
  }
}
