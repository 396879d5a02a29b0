// The terms in which promises.stet is written. None of this runs.
import ./score { Answer, Issue, Remaining }
import ./seats { Seats, lot_of }

// `later` is the same quiz after the voter has done anything at all with the remaining statements.
pub spec fn continues(now: [Issue], remaining: Remaining, later: [Issue]) -> Bool {
  now.size == later.size and every i in 0..now.size {
    (every id: Text { later[i].stances.get(id) == now[i].stances.get(id) })
      and (later[i].response == now[i].response
        or now[i].response is :unasked
        or (now[i].response is :skipped and remaining is :unanswered))
  }
}

// `later` is the same quiz after the voter has skipped all that she hadn't been asked.
pub spec fn skips_the_rest(now: [Issue], later: [Issue]) -> Bool {
  now.size == later.size and every i in 0..now.size {
    (every id: Text { later[i].stances.get(id) == now[i].stances.get(id) })
      and later[i].response == if now[i].response is :unasked { :skipped } else { now[i].response }
  }
}

// The same quiz after the voter has taken `rival`'s side, double, on every remaining statement.
pub spec fn siding_with(now: [Issue], remaining: Remaining, rival: Str) -> [Issue] {
  now.map(issue => {
    is_open =
      issue.response is :unasked or (issue.response is :skipped and remaining is :unanswered)
    if is_open and issue.stances.get(rival) is some(stance) {
      Issue { ..issue, response: :answered(Answer { stance, is_double: true }) }
    } else {
      issue
    }
  })
}

// The same candidates match, and the same are tied.
pub spec fn has_same_result(
  now: [Issue],
  later: [Issue],
  candidates: [Text],
  seats: Seats,
) -> Bool {
  every id in candidates {
    lot_of(later, candidates, seats, id) == lot_of(now, candidates, seats, id)
  }
}

// There's a candidate such that siding with them on all that remains would change her result.
pub spec fn would_change(
  now: [Issue],
  candidates: [Text],
  seats: Seats,
  remaining: Remaining,
) -> Bool {
  any rival in candidates {
    later = siding_with(now, remaining, rival)
    continues(now, remaining, later) and not has_same_result(now, later, candidates, seats)
  }
}
