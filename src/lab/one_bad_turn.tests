// One turn fails, or is noisy, slow or lucky.
import ../evidence { Status }
import ../helpers {
  broken, history_of, revisions_up_to, sampled, timed, unsteady, with_old_benchmark, without_sort,
}
import ../history { Turn }
import ../revisions { Revision, Revisions }
import ./lab {
  Batch, Disturbance, Lab, Level, Number, Spread, disturbed, follow_library, marked_by, times_with,
  true_results, turn_for,
}

// `unspoiled` is the turns that the lab took, as they'd have been if nothing had gone wrong.
data Play { lab: Lab, unspoiled: List<Turn>, spoiled_revision: Revision? }

fn Play.results(self) -> List<(Int, Int, Status)> { @lab.results(revisions_up_to(30)) }

// Nothing hints at a revision's true speed if the slowed turn is the only one of the baseline, or
// of a revision that gained speed. NOTES.md has that as the exception to its rule on one noisy
// turn.
fn Play.is_excused(self, times: [Int]) -> Bool {
  slowed = @spoiled_revision else return false
  if @lab.past.turns_on(slowed).size > 1 { return false }
  previous = @lab.past.measured.keys().filter(other => other < slowed).max() else return true
  times[slowed] < times[previous]
}

// Follows the library once for each of its turns, with just that one spoiled, and last with none.
// `usual` and `spoil` each get a revision.
fn spoil_each_turn(
  arriving_per_turn: Batch,
  usual: fn(Int) -> Turn,
  spoil: fn(Int) -> Turn,
  marked: [Int] = [],
) -> List<Play> {
  var plays = List<Play>()
  for spoiled_turn in 0..2000 {
    var unspoiled = List<Turn>()
    lab = follow_library(arriving_per_turn, (revision, turn) => {
      unspoiled.push(usual(revision))
      if turn == spoiled_turn { spoil(revision) } else { usual(revision) }
    }, marked)

    spoiled_revision = unspoiled.get(spoiled_turn)?.revision
    plays.push(Play { lab, unspoiled, spoiled_revision })
    if spoiled_revision is none { break }
  }

  plays
}

type Mishap = failure | omission | noise(Disturbance)

// Every revision has an old benchmark, and those from `added` on have sort too.
data Library { times: List<Int>, unbuildable: Set<Number>, added: Int, marked: List<Int> = [] }

// Returns the newest revision that builds and isn't marked. No later one is ever measured.
fn Library.newest(self) -> Int {
  var newest = 30
  while @marked.has(newest) or @unbuildable.any(each => each == newest) { newest -= 1 }
  newest
}

fn Library.turn(self, revision: Int, mishap: Mishap? = none) -> Turn {
  clean = with_old_benchmark(turn_for(revision, @times, @unbuildable))
  if clean.outcome is :failed(_) or mishap is some(:failure) { return broken(revision) }
  if revision < @added { return without_sort(revision) }
  match mishap {
    some(:noise(noise)) => with_old_benchmark(disturbed(revision, @times[revision], noise))
    // If the newest revision leaves it out, nothing tells that from its removal.
    some(:omission) if revision != @newest() => without_sort(revision)
    else => clean
  }
}

fn Library.expect_true_results(self, arriving_per_turn: Batch, mishap: Mishap) {
  expected = true_results(@times, @unbuildable)
    .filter(((good, bad, _)) => good >= @added and bad <= @newest())
  plays = spoil_each_turn(
    arriving_per_turn,
    revision => @turn(revision),
    revision => @turn(revision, mishap),
    @marked,
  )
  for play in plays { expect play.results() == expected }
}

// Carries on from `turns` until there's nothing left to do. Revision n takes `times[n]`.
fn results_after(turns: [Turn], times: [Int]) -> List<(Int, Int, Status)> {
  list = revisions_up_to(times.size - 1)
  var lab = Lab { past: history_of(turns) }
  lab.work_until_idle(list, (revision, _) => timed(revision, times[revision]))
  lab.results(list)
}

// Returns the ends of each slowdown that the turns show.
fn slowdowns_in(turns: [Turn]) -> List<(Int, Int)> {
  found = Lab { past: history_of(turns) }.results(revisions_up_to(30))
  found.map(((good, bad, _)) => (good, bad))
}

// The spoiled turn takes `percent` of the usual time in every run, so that it looks steady.
fn scale_each_turn(times: [Int], arriving_per_turn: Batch, percent: Int) -> List<Play> {
  spoil_each_turn(
    arriving_per_turn,
    revision => timed(revision, times[revision]),
    revision => timed(revision, times[revision] * percent / 100),
  )
}

type Luck = Int where 1 <= it <= 60

// r3 is 8% slower than r1 and r2, except that r2's first turns take `disturbed_time`.
fn results_with_slow_predecessor(disturbed_time: Int, turns: Int) -> List<(Int, Int, Status)> {
  var lab = Lab {}, list = Revisions(), left = turns
  _ = list.merge("1\n2\n3\n")
  lab.work_until_idle(list, (revision, _) => {
    if revision != 2 or left == 0 {
      return timed(revision, if revision == 3 { 1080 } else { 1000 })
    }

    left -= 1
    timed(2, disturbed_time)
  })

  lab.results(list)
}

// What a revision adds to the time of the one before it, in percent.
table Rise | percent: Int {
  flat     | 0
  slight   | 2
  small    | 6
  medium   | 8
  large    | 30
}

type Slowing = Int where 1 <= it <= 12

test "one turn that fails by bad luck changes no verdict, whenever it falls" (
  culprits: Set<Number>,
  unbuildable: Set<Number>,
  arriving_per_turn: Batch,
) {
  times = times_with(culprits)
  plays = spoil_each_turn(
    arriving_per_turn,
    revision => turn_for(revision, times, unbuildable),
    revision => broken(revision),
  )
  for play in plays { expect play.results() == true_results(times, unbuildable) }
}

test "one noisy turn changes no verdict, whenever it falls" (
  culprits: Set<Number>,
  unbuildable: Set<Number>,
  arriving_per_turn: Batch,
  noise: Disturbance,
) {
  times = times_with(culprits)
  plays = spoil_each_turn(
    arriving_per_turn,
    revision => turn_for(revision, times, unbuildable),
    revision => {
      clean = turn_for(revision, times, unbuildable)
      if clean.outcome is :failed(_) { clean } else { disturbed(revision, times[revision], noise) }
    },
  )

  for play in plays { expect play.results() == true_results(times, unbuildable) }
}

test "slowdowns are found in a benchmark of any age, whichever turn goes wrong" (
  added: Number,
  culprits: Set<Number>,
  unbuildable: Set<Number>,
  arriving_per_turn: Batch,
  mishap: Mishap,
) {
  library = Library { times: times_with(culprits), unbuildable, added }
  library.expect_true_results(arriving_per_turn, mishap)
}

test "marks between the baseline and the newest revision change no verdict, whichever turn goes wrong" (
  marks: [Bool; 29],
  added: Number?,
  culprits: Set<Number>,
  unbuildable: Set<Number>,
  arriving_per_turn: Batch,
  noise: Disturbance?,
) {
  library = Library {
    times: times_with(culprits),
    unbuildable,
    added: added else 0,
    marked: marked_by(marks),
  }

  mishap: Mishap = if noise is some(disturbance) { :noise(disturbance) } else { :failure }
  library.expect_true_results(arriving_per_turn, mishap)
}

test "one noisy turn doesn't cost a culprit whose own turns differ a little" {
  list = revisions_up_to(2)
  for spread in 4..=20 {
    for noisy_turn in 0..10 {
      var lab = Lab {}
      lab.work_until_idle(list, (revision, turn) => {
        time = if revision == 2 { 1200 } else { 1000 }
        if turn == noisy_turn {
          return disturbed(revision, time, Disturbance { delay: 0, spread, slows_most_runs: false })
        }

        if revision == 2 and turn > 0 { return sampled(2, [1180, 1180, 1203]) }
        timed(revision, time)
      })

      expect lab.results(list) == [(1, 2, :culprit)]
    }
  }
}

test "a noisy turn on a revision that mended a slowdown doesn't hide its return" {
  turns = [timed(0, 1000), timed(1, 1200), timed(2, 1200), unsteady(3, 1000)]
  expect results_after(turns, [1000, 1200, 1200, 1000, 1200])
    == [(0, 1, :culprit), (3, 4, :culprit)]
}

test "a noisy turn on a range's good end doesn't keep it wide" {
  noisy = each(sampled(1, [1000, 1000, 1100]), sampled(1, [1075, 1075, 1100]))
  expect results_after([timed(3, 1160), noisy], [1150, 1000, 1125, 1160]) == [(1, 2, :culprit)]
}

test "a noisy turn after a blip doesn't hide the gradual slowdown around it" {
  turns = [timed(0, 1000), timed(1, 1200), sampled(2, [1030, 1300, 1300])]
  expect results_after(turns, [1000, 1200, 1030, 1060]) == [(0, 3, :range(none))]
}

// Which revisions get measured depends on the noise, so the run is compared with the same turns
// undisturbed. Only the fastest run tells of a speedup, so this noise leaves one run alone.
test "one noisy turn hides nothing in a library that also gets faster" (
  levels: [Level; 10],
  arriving_per_turn: Batch,
  spread: Spread,
  slows_most_runs: Bool,
) {
  times = List.filled_by(31, revision => 1000 + 30 * levels[revision * 10 / 31])
  noise = Disturbance { delay: 0, spread, slows_most_runs }
  plays = spoil_each_turn(
    arriving_per_turn,
    revision => timed(revision, times[revision]),
    revision => disturbed(revision, times[revision], noise),
  )
  for play in plays {
    results = play.results()
    for (good, bad) in slowdowns_in(play.unspoiled) {
      expect results.has((good, bad, if bad == good + 1 { :culprit } else { :range(none) }))
    }
  }
}

test "one lucky turn never gets an innocent revision blamed, whenever it falls" (
  culprits: Set<Number>,
  arriving_per_turn: Batch,
  percent_faster: Luck,
) {
  times = times_with(culprits)
  for play in scale_each_turn(times, arriving_per_turn, 100 - percent_faster) {
    for (good, bad, status) in play.results() {
      expect status != :culprit or times[bad] > times[good]
    }
  }
}

test "one slow turn of the predecessor doesn't cost the culprit, however slow it is" {
  time = each(1028, 1029, 1040, 1050, 1051, 1080, 1300)
  expect results_with_slow_predecessor(time, turns: 1) == [(2, 3, :culprit)]
}

test "a predecessor that's always part of the way up leaves a range" {
  expect results_with_slow_predecessor(1040, turns: 99) == [(1, 3, :range(none))]
}

test "one turn that's slowed evenly costs no culprit, whenever it falls" (
  rises: [(Number, Rise); 5],
  arriving_per_turn: Batch,
  percent: Slowing,
) {
  rise_at = Map.of_pairs(rises)
  var times: List<Int> = [10_000]
  for revision in 1..=30 {
    times.push(times[revision - 1] * (100 + (rise_at.get(revision)?.percent else 0)) / 100)
  }

  for play in scale_each_turn(times, arriving_per_turn, 100 + percent) {
    if play.is_excused(times) { continue }
    results = play.results()
    for revision, rise in rise_at {
      expect results.has((revision - 1, revision, :culprit)) == (rise.percent > 5)
    }
  }
}

test "one turn that's slowed evenly hides no step in a library that also gets faster" (
  levels: [Level; 10],
  arriving_per_turn: Batch,
  percent: Slowing,
) {
  times = List.filled_by(31, revision => 1000 + 30 * levels[revision * 10 / 31])
  for play in scale_each_turn(times, arriving_per_turn, 100 + percent) {
    if play.is_excused(times) { continue }
    results = play.results()
    for (good, bad) in slowdowns_in(play.unspoiled) {
      expect bad > good + 1 or results.has((good, bad, :culprit))
    }
  }
}

test "a slow turn doesn't hide a step that was mended, inside a wider gradual rise" {
  times = [1000, 1030, 1060, 1060, 1120, 1120, 1030, 1060]
  turns = List.filled_by(
    8,
    revision => timed(revision, if revision == 3 { 1091 } else { times[revision] }),
  )
  expect results_after(turns, times).has((3, 4, :culprit))
}
