// Why `could_change` is exact, though it looks at just two candidates at a time. None of this runs.
import ./lemmas { gain_is_limited, gain_is_reached, points_are_kept, silence_earns_nothing }
import ./score { Issue, Remaining, score }
import ./seats {
  Seats, a_match_leads, counts_no_more, is_leader, is_match, leaders_fill_the_seats, lot_of,
  matches_fit_the_seats, seats_follow_points,
}
import ./terms { continues, has_same_result, siding_with, would_change }
import ./verdict { can_catch, could_change, could_fill_a_seat, is_challenger }

// ## If it says no, every way of going on gives the same result

pub proof fn result_stays(
  now: [Issue],
  remaining: Remaining,
  later: [Issue],
  ids: [Text],
  seats: Seats,
) {
  require not could_change(now, ids, seats, remaining) and continues(now, remaining, later)
  claim has_same_result(now, later, ids, seats)

  prove every rival in ids {
    every leader in ids { stays_back(now, later, ids, seats, rival, leader) }
  } by {
    prove not is_challenger(now, ids, seats, remaining, rival)
    gain_is_limited(now, remaining, later, rival, leader)
  }

  prove every id in ids { lot_of(later, ids, seats, id) == lot_of(now, ids, seats, id) } by {
    points_are_kept(now, remaining, later, id)
    a_match_leads(later, ids, seats, id)
    if is_match(now, ids, seats, id) {
      a_match_stays(now, later, ids, seats, id)
    } else if not is_leader(now, ids, seats, id) {
      an_outsider_stays(now, later, ids, seats, id)
    } else if score(now, id) > 0 {
      a_tie_stays(now, later, ids, seats, id)
    } else {
      prove not could_fill_a_seat(now, ids, seats, remaining, id)
      silence_earns_nothing(now, remaining, later, id)
    }
  }
}

// Someone who isn't a match neither reaches this leader from behind, nor passes them from level.
spec fn stays_back(
  now: [Issue],
  later: [Issue],
  ids: [Text],
  seats: Seats,
  rival: Str,
  leader: Str,
) -> Bool {
  if is_leader(now, ids, seats, leader) and not is_match(now, ids, seats, rival) {
    (score(now, rival) >= score(now, leader) or score(later, rival) < score(later, leader))
      and (score(now, rival) > score(now, leader) or score(later, rival) <= score(later, leader))
  }
}

// Only other matches can end level or ahead, and there's a seat for each of those.
proof fn a_match_stays(now: [Issue], later: [Issue], ids: [Text], seats: Seats, id: Text) {
  require every rival in ids { stays_back(now, later, ids, seats, rival, id) }
  require ids.has(id) and is_match(now, ids, seats, id) and score(later, id) >= score(now, id)
  claim is_match(later, ids, seats, id)

  a_match_leads(now, ids, seats, id)
  prove every it in ids {
    score(later, it) < score(later, id) or is_match(now, ids, seats, it)
  } by {
    if score(now, it) >= score(now, id) { seats_follow_points(now, ids, seats, it, id) }
  }

  counts_no_more(
    ids,
    it => score(later, it) >= score(later, id),
    it => is_match(now, ids, seats, it),
  )
  matches_fit_the_seats(now, ids, seats)
}

// Every leader stays ahead, and there's one for each seat.
proof fn an_outsider_stays(now: [Issue], later: [Issue], ids: [Text], seats: Seats, id: Text) {
  require every leader in ids { stays_back(now, later, ids, seats, id, leader) }
  require ids.has(id) and not is_leader(now, ids, seats, id)
  claim not is_leader(later, ids, seats, id)

  a_match_leads(now, ids, seats, id)
  prove every it in ids {
    not is_leader(now, ids, seats, it) or score(later, it) > score(later, id)
  } by {
    if score(now, id) >= score(now, it) { seats_follow_points(now, ids, seats, id, it) }
  }

  counts_no_more(
    ids,
    it => is_leader(now, ids, seats, it),
    it => score(later, it) > score(later, id),
  )
  leaders_fill_the_seats(now, ids, seats, id)
}

// The same candidates stay ahead, level and behind.
proof fn a_tie_stays(now: [Issue], later: [Issue], ids: [Text], seats: Seats, id: Text) {
  require every it in ids {
    stays_back(now, later, ids, seats, id, it) and stays_back(now, later, ids, seats, it, id)
  }

  require ids.has(id)
    and is_leader(now, ids, seats, id)
    and not is_match(now, ids, seats, id)
    and score(now, id) > 0
  claim is_leader(later, ids, seats, id) and not is_match(later, ids, seats, id)

  prove every it in ids {
    (score(later, it) > score(later, id)) == (score(now, it) > score(now, id))
      and (score(later, it) >= score(later, id)) == (score(now, it) >= score(now, id))
  } by {
    if score(now, it) >= score(now, id) { seats_follow_points(now, ids, seats, it, id) }
    if score(now, id) >= score(now, it) { seats_follow_points(now, ids, seats, id, it) }
  }

  counts_no_more(
    ids,
    it => score(later, it) > score(later, id),
    it => score(now, it) > score(now, id),
  )
  counts_no_more(
    ids,
    it => score(now, it) >= score(now, id),
    it => score(later, it) >= score(later, id),
  )
}

// ## If it says yes, siding with one candidate changes the result

pub proof fn result_can_change(now: [Issue], remaining: Remaining, ids: [Text], seats: Seats) {
  claim if could_change(now, ids, seats, remaining) { would_change(now, ids, seats, remaining) }

  prove every id in ids {
    later = siding_with(now, remaining, id)
    if is_challenger(now, ids, seats, remaining, id)
        or could_fill_a_seat(now, ids, seats, remaining, id) {
      continues(now, remaining, later) and not has_same_result(now, later, ids, seats)
    }
  } by {
    siding_changes_it(now, remaining, ids, seats, id)
  }
}

proof fn siding_changes_it(
  now: [Issue],
  remaining: Remaining,
  ids: [Text],
  seats: Seats,
  id: Text,
) {
  require ids.has(id)

  spec later = siding_with(now, remaining, id)
  claim continues(now, remaining, later)
  claim if is_challenger(now, ids, seats, remaining, id)
      or could_fill_a_seat(now, ids, seats, remaining, id) {
    not has_same_result(now, later, ids, seats)
  }

  siding_continues(now, remaining, id)
  if could_fill_a_seat(now, ids, seats, remaining, id) {
    siding_earns_a_point(now, remaining, id)
    a_first_point_changes_it(now, later, ids, seats, id)
  } else if is_challenger(now, ids, seats, remaining, id) {
    prove every leader in ids {
      if is_leader(now, ids, seats, leader) and can_catch(now, remaining, id, leader) {
        not has_same_result(now, later, ids, seats)
      }
    } by {
      gain_is_reached(now, remaining, id, leader)
      points_are_kept(now, remaining, later, leader)
      a_catch_changes_it(now, later, ids, seats, id, leader)
    }
  }
}

// If the leader's lot stayed, the rival's would have to improve.
proof fn a_catch_changes_it(
  now: [Issue],
  later: [Issue],
  ids: [Text],
  seats: Seats,
  rival: Text,
  leader: Text,
) {
  require ids.has(rival)
    and ids.has(leader)
    and is_leader(now, ids, seats, leader)
    and not is_match(now, ids, seats, rival)
  require score(later, rival) >= score(later, leader) >= score(now, leader)
  require score(later, rival) - score(later, leader) > score(now, rival) - score(now, leader)
  claim not has_same_result(now, later, ids, seats)

  if score(now, rival) >= score(now, leader) { seats_follow_points(now, ids, seats, rival, leader) }
  if score(now, leader) > score(now, rival) { seats_follow_points(now, ids, seats, leader, rival) }
  seats_follow_points(later, ids, seats, rival, leader)
  a_match_leads(later, ids, seats, leader)
  if score(now, leader) == 0 {
    a_first_point_changes_it(now, later, ids, seats, rival)
  } else {
    prove lot_of(later, ids, seats, rival) != lot_of(now, ids, seats, rival)
      or lot_of(later, ids, seats, leader) != lot_of(now, ids, seats, leader)
  }
}

// Of those who had no point, the one who ends with the most takes an empty seat, or ties for it.
proof fn a_first_point_changes_it(
  now: [Issue],
  later: [Issue],
  ids: [Text],
  seats: Seats,
  id: Text,
) {
  require ids.has(id)
    and is_leader(now, ids, seats, id)
    and score(now, id) == 0
    and score(later, id) > 0
  claim not has_same_result(now, later, ids, seats)

  spec without_points = ids.filter(it => score(now, it) == 0)
  prove without_points.has(id)
  if without_points.max_by(it => score(later, it)) is some(best) {
    prove ids.has(best) and score(now, best) == 0 and score(later, best) > 0
    counts_no_more(
      ids,
      it => score(later, it) > score(later, best),
      it => score(now, it) > score(now, id),
    )
    prove is_leader(later, ids, seats, best)
    prove lot_of(now, ids, seats, best) is :neither
      and lot_of(later, ids, seats, best) is not :neither
  }
}

proof fn siding_continues(now: [Issue], remaining: Remaining, id: Text) {
  claim continues(now, remaining, siding_with(now, remaining, id))
}

proof fn siding_earns_a_point(now: [Issue], remaining: Remaining, id: Text) {
  require any issue in now { issue.response.is_among(remaining) and issue.stances.has(id) }
  claim score(siding_with(now, remaining, id), id) > 0
}
