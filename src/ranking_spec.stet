// What the claims in ranking.stet mean. Keep this apart from the code there. None of this runs.
part of ranking

// Each candidate is listed once, with their own figures, and nobody is below someone with fewer
// points.
pub spec fn is_ranking(
  standings: [Standing],
  issues: [Issue],
  nominees: [Nominee],
  seats: Seats,
) -> Bool {
  ids = nominees.map(it => it.id)
  is_permutation(standings.map(it => Nominee { id: it.id, name: it.name }), nominees)
    and (every standing in standings { standing.is_true_of(issues, ids, seats) })
    and every i in 0..standings.size {
      every j in i..standings.size { standings[i].points >= standings[j].points }
    }
}

pub spec fn Standing.is_true_of(self, issues: [Issue], ids: [Text], seats: Seats) -> Bool {
  opaque

  @points == score(issues, @id)
    and @best == best_score(issues, @id)
    and @place == 1 + ids.count(other => score(issues, other) > @points)
    and @lot == lot_of(issues, ids, seats, @id)
    and @is_safe == (seats > 1 and labels.is_safe(issues, ids, seats, @id))
    and @is_out == labels.is_out(issues, ids, seats, @id)
}

// There are no more matches than seats, and nobody matches or ties without a point. Two who are
// level fare alike, so a name's spelling never wins a seat.
pub spec fn are_earned(standings: [Standing], seats: Seats) -> Bool {
  opaque

  standings.count(it => it.lot is :matched) <= seats and every one in standings {
    (one.points > 0 or one.lot is :neither)
      and every other in standings { one.points != other.points or one.lot == other.lot }
  }
}

proof fn matches_are_earned(standings: [Standing], issues: [Issue], ids: [Text], seats: Seats) {
  require every one in standings { one.is_true_of(issues, ids, seats) }
  require standings.count(it => it.lot is :matched) <= seats
  claim are_earned(standings, seats)

  prove every one in standings {
    one.points == score(issues, one.id) and one.lot == lot_of(issues, ids, seats, one.id)
  }
}
