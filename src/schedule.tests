fn lead_for(number: Revision) -> Lead {
  Lead { subject: :slowdown("sort", number * 10, number * 10 + 10), revision: number }
}

// Returns who gets each of ten turns, with "f" for fresh work.
fn turns(max_wait: Positive, lead_count: Size, fresh: Revision?) -> Text {
  var schedule = Schedule(max_wait), order = ""
  for _ in 0..10 {
    schedule.follow(List.filled_by(lead_count, number => lead_for(number)))
    order.add(match schedule.take_turn(fresh) {
      none => "-"
      some(:fresh(_)) => "f"
      some(:investigate(lead)) => "{lead.revision}"
    })
  }

  order
}

test "fresh work comes first, until an investigation has waited its limit" {
  expect turns(4, 0, 99) == "ffffffffff"
  expect turns(4, 1, 99) == "ffff0ffff0"
  expect turns(4, 2, 99) == "ff0f1ff0f1"
  expect turns(1, 1, 99) == "f0f0f0f0f0"
}

test "spare turns go round the open investigations, and the rest queue" {
  expect turns(5, 9, none) == "0120120120"
  expect turns(5, 0, none) == "----------"
}

test "an investigation keeps its place as its range narrows" {
  var schedule = Schedule(1)
  schedule.follow([lead_for(1)])
  expect schedule.take_turn(99) == :fresh(99)
  narrower = Lead { subject: :slowdown("sort", 15, 20), revision: 17 }
  schedule.follow([lead_for(0), narrower])
  expect schedule.take_turn(99) == :investigate(narrower)
}

fn range_lead(good: Revision, bad: Revision) -> Lead {
  Lead { subject: :slowdown("sort", good, bad), revision: bad }
}

// Opens `first`, lets it wait a turn, and returns each lead and its wait once `then` has come.
fn line_after(first: [Lead], then: [Lead]) -> List<(Lead, Int)> {
  var schedule = Schedule(4)
  schedule.follow(first)
  _ = schedule.take_turn(99)
  schedule.follow(then)
  schedule.open.map(each => (copy each.lead, Int(each.waited)))
}

test "two investigations whose ranges merge take one place, and the queue gets the other" {
  (merged, queued) = (range_lead(0, 20), range_lead(30, 40))
  expect line_after([range_lead(0, 10), range_lead(10, 20), queued], [merged, queued])
    == [(merged, 1), (queued, 0)]
}

test "an investigation doesn't lose its place to an older one that overlaps it" {
  (older, newer) = (range_lead(2, 5), range_lead(4, 7))
  expect line_after([older, newer], [older, newer]) == [(older, 1), (newer, 1)]
  expect line_after([newer], [range_lead(0, 1), older, newer])
    == [(newer, 1), (range_lead(0, 1), 0)]
}

test "when a range splits, its older part keeps the place" {
  (older, newer, other) = (range_lead(0, 10), range_lead(10, 20), range_lead(30, 40))
  expect line_after([range_lead(0, 20), other], [older, newer, other]) == [(older, 1), (other, 1)]
}

test "the newer part of a split range queues behind an older slowdown" {
  (oldest, older, newer) = (range_lead(0, 5), range_lead(10, 20), range_lead(20, 30))
  expect line_after([range_lead(10, 30)], [oldest, older, newer]) == [(older, 1), (oldest, 0)]
}

type Wait = Int where 1 <= it <= 8
data Demand { has_fresh: Bool, has_lead: [Bool; 6] }

test "nothing waits too long, as counted from outside" (max_wait: Wait, demands: List<Demand>) {
  var schedule = Schedule(max_wait), waits = [0; 6], fresh_wait = 0
  for demand in demands {
    for _ in 0..5 {
      schedule.follow([0, 1, 2, 3, 4, 5].filter(n => demand.has_lead[n]).map(n => lead_for(n)))
      job = schedule.take_turn(if demand.has_fresh { 99 } else { none })
      fresh_wait = if demand.has_fresh and job != :fresh(99) { fresh_wait + 1 } else { 0 }
      for n in 0..6 {
        is_open = schedule.open.any(each => each.lead == lead_for(n))
        waits[n] = if is_open and job != :investigate(lead_for(n)) { waits[n] + 1 } else { 0 }
      }

      expect fresh_wait <= 1 and waits.all(wait => wait <= max_wait)
    }
  }
}
