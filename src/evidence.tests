import ./findings
import ./helpers { broken, history_of, hunches_in, revisions_up_to, sampled, timed, unsteady }
import ./history { Turn }

fn status_after(turns: [Turn], policy: Policy = Policy {}) -> Status {
  past = history_of(turns)
  expect hunches_in(past, policy).is_empty()
  [finding] = findings.of(revisions_up_to(100), past, policy) else panic("one finding")
  finding.status
}

test "a slow newest revision is measured again before it's investigated" {
  turns = [timed(0, 100), timed(10, 120)]
  expect status_after(turns) == :suspected(10)
  expect status_after(turns + [timed(10, 120)]) == :narrowing(5)
  expect status_after(turns + [timed(11, 120)]) == :narrowing(5)
}

test "blame takes slow, fast and slow again" {
  turns = [timed(4, 100), timed(9, 120), timed(5, 120)]
  expect status_after(turns) == :confirming(4)
  expect status_after(turns + [timed(4, 100)]) == :confirming(5)
  expect status_after(turns + [timed(4, 100), timed(5, 120)]) == :culprit
}

test "a range with a broken revision in it blames nobody" {
  turns = [timed(6, 120), timed(4, 100), broken(5), broken(5), timed(6, 120)]
  expect status_after(turns) == :range(none)
}

test "a predecessor is the previous revision in the list, until one turns up in between" {
  var list = Revisions()
  _ = list.merge("10\n20")
  past = history_of([timed(20, 120), timed(10, 100), timed(20, 120), timed(10, 100)])
  expect findings.of(list, past, Policy {})[0].status == :culprit
  _ = list.merge("15")
  expect findings.of(list, past, Policy {})[0].status == :narrowing(15)
}

test "a machine that has become slower blames nobody, and tries again less and less often" {
  var turns: List<Turn> = [timed(4, 100), timed(4, 100), timed(5, 120), timed(5, 120)]
  var attempts = List<Int>()
  for turn in 4..70 {
    if status_after(turns) is :unreproduced {
      turns.push(timed(9, 120))
    } else {
      expect status_after(turns) == if attempts.size < 2 { :confirming(4) } else { :retrying(4) }
      attempts.push(turn)
      turns.push(each(timed(4, 120), broken(4)))
    }

    if attempts.size == 5 { break }
  }

  expect attempts == [4, 5, 7, 11, 19]
}

test "a turn with too few runs is no evidence" {
  short = [sampled(5, [120, 120]), sampled(4, [100, 100]), sampled(5, [120, 120])]
  expect status_after(short + [sampled(4, [100, 100])], Policy { min_runs: 2 }) == :culprit
  expect status_after(short) == :confirming(5)
  expect status_after(short + [timed(5, 120)]) == :confirming(4)
  reproduced = short[..] + [timed(5, 120), timed(4, 100), timed(5, 120)]
  expect status_after(reproduced) == :confirming(4)
  expect status_after(reproduced + [timed(4, 100)]) == :culprit
}

test "a noisy revision that makes a slowdown look lasting gets three turns in all" {
  turns = [timed(5, 120), timed(4, 100), timed(5, 120), timed(4, 100)]
  weak = sampled(6, [100, 130, 130])
  expect status_after(turns + [weak, weak]) == :confirming(6)
  expect status_after(turns + [weak, weak, weak]) == :culprit
  expect status_after(turns + [unsteady(6, 120)]) == :culprit
  expect status_after(turns + [timed(6, 120), sampled(7, [100, 130, 130])]) == :culprit
}

test "a turn that's no slower than the predecessor's fastest ends the work, whenever it falls" {
  turns = [timed(5, 120), timed(4, 100)]
  expect status_after(turns + [unsteady(5, 105)]) == :too_noisy(4)
  expect status_after(turns + [unsteady(5, 105), timed(4, 100)]) == :too_noisy(none)
  expect status_after(turns + [timed(5, 120), timed(4, 100), unsteady(5, 105)]) == :too_noisy(none)
  expect status_after(turns + [timed(5, 120), timed(4, 100), unsteady(5, 106)]) == :culprit
  expect status_after(turns + [unsteady(5, 105), timed(4, 99)]) == :confirming(5)
}

test "a turn with too few runs doesn't speak for a revision, nor is it the predecessor's fastest" {
  turns = [timed(5, 120), timed(4, 100), timed(5, 120), timed(4, 100)]
  expect status_after(turns + [sampled(5, [100, 130])]) == :culprit
  expect status_after(turns + [unsteady(5, 100), sampled(4, [90, 90])]) == :too_noisy(none)
}

test "a wider range stands, whatever the other turns of its ends show" {
  turns = [timed(6, 120), timed(4, 100), broken(5), broken(5), timed(6, 120)]
  expect status_after(turns + [unsteady(6, 100)]) == :range(none)
}

test "a predecessor gets another turn if it has just one full one, disturbed or not" {
  turns = [timed(5, 1200), sampled(5, [1180, 1180, 1203])]
  only = each(sampled(4, [1000, 1000, 1130]), timed(4, 1130))
  expect status_after(turns + [only]) == :too_noisy(4)
  expect status_after(turns + [only, only]) == :too_noisy(none)
  expect status_after(turns + [only, broken(4)]) == :too_noisy(4)
  expect status_after(turns + [only, broken(4), broken(4)]) == :too_noisy(none)
  expect status_after(turns + [sampled(4, [1000, 1000]), timed(4, 1200)]) == :too_noisy(4)
}

test "a noisy revision that makes a slowdown look lasting is repeated even if nobody is blamed" {
  turns = [timed(5, 120), timed(4, 100), unsteady(5, 100), timed(4, 100)]
  expect status_after(turns + [sampled(6, [100, 130, 130])]) == :too_noisy(6)
}

test "blame takes two turns of the predecessor that every turn of the revision is slower than" {
  turns = [timed(5, 120), timed(4, 100), timed(5, 120)]
  expect status_after(turns) == :confirming(4)
  expect status_after(turns + [sampled(4, [100, 100, 114])]) == :culprit
  expect status_after(turns + [sampled(4, [100, 100, 115])]) == :confirming(4)
  expect status_after(turns + [timed(4, 110), unsteady(5, 115)]) == :confirming(4)
}

test "a predecessor that's short of a fast turn is tried twice at once, and then less and less" {
  // Neither its earlier turns nor more of the slow revision's change that.
  var turns: List<Turn> = [timed(5, 120), timed(4, 100), timed(4, 120), broken(4), timed(5, 120)]
  attempt = each(timed(4, 120), unsteady(4, 100), broken(4))
  other_work = each(timed(9, 120), timed(5, 120))
  var attempts = List<Int>()
  for turn in 5..30 {
    if status_after(turns) is :unreproduced {
      turns.push(other_work)
    } else {
      expect status_after(turns) == if attempts.size < 2 { :confirming(4) } else { :retrying(4) }
      attempts.push(turn)
      turns.push(attempt)
    }
  }

  expect attempts == [5, 6, 8, 12, 20]
  expect status_after(turns + [timed(4, 100)]) == :culprit
}

test "a predecessor gets two attempts at once, however late it comes to be short of a fast turn" {
  slow_spell = List.filled(4, timed(4, 120))
  turns = [timed(5, 120), timed(4, 100), timed(5, 120), timed(4, 110)] + slow_spell
  expect status_after(turns) == :culprit
  expect status_after(turns + [unsteady(5, 115), timed(4, 120)]) == :confirming(4)
  expect status_after(turns + [unsteady(5, 115), timed(4, 120), timed(4, 120)]) == :unreproduced
}

test "the attempts at a predecessor's second fast turn count from its first" {
  // Its turn at 110 was only faster than the revision's two slow ones.
  turns = [timed(5, 130), unsteady(5, 112), timed(4, 110), timed(5, 130)]
  since = [timed(4, 110), timed(4, 110), timed(4, 100), timed(4, 110)]
  expect status_after(turns[..] + since) == :confirming(4)
  expect status_after(turns[..] + since + [timed(4, 110)]) == :unreproduced
}

test "any later noisy revision that makes a gradual rise look lasting is repeated" {
  turns = [timed(2, 106), timed(0, 100), timed(1, 103), timed(1, 103), timed(2, 106), timed(3, 106)]
  expect status_after(turns) == :range(none)
  expect status_after(turns + [sampled(4, [100, 130, 130])]) == :confirming(4)
}

test "a revision next to either end of a range is timed twice, unless it has had three turns" {
  turns = [timed(4, 106), timed(0, 100), timed(4, 106), timed(1, 102), timed(2, 103), timed(3, 104)]
  expect status_after(turns) == :range(3)
  expect status_after(turns + [broken(3)]) == :range(3)
  expect status_after(turns + [broken(3), broken(3)]) == :range(1)
  expect status_after(turns + [timed(3, 104)]) == :range(1)
  expect status_after(turns + [timed(3, 104), timed(1, 102)]) == :range(none)
}
