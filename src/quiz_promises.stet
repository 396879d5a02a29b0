// What the figures on a voter's screen promise her. None of this runs.
import ./matching/promises { continues, gain_is_limited }
import ./matching/score { Issue, score }
import ./matching/verdict { can_catch, is_first }
import ./quiz { Standing }

// However she answers what's unasked or skipped, someone who "can't catch up" never comes first,
// even in a tie.
pub proof fn out_is_never_first(standing: Standing, now: [Issue], later: [Issue], ids: [Text]) {
  require standing.is_true_of(now, ids) and standing.is_out
  require continues(now, :unanswered, later)

  claim not is_first(later, ids, standing.id)

  prove every leader in ids {
    if score(now, leader) > standing.points
        and not can_catch(now, :unanswered, standing.id, leader) {
      score(later, leader) > score(later, standing.id)
    }
  } by {
    gain_is_limited(now, :unanswered, later, standing.id, leader)
  }
}

// Anyone else would draw level with all of today's leaders, if she sided with them from here on.
pub proof fn others_can_catch_up(standing: Standing, now: [Issue], ids: [Text], leader: Text) {
  require standing.is_true_of(now, ids) and not standing.is_out
  require ids.has(leader) and is_first(now, ids, leader)

  spec later = promises.siding_with(now, :unanswered, standing.id)
  claim score(later, standing.id) >= score(later, leader)

  promises.gain_is_reached(now, :unanswered, standing.id, leader)
}

// More points always mean a better place, and equal points the same one.
pub proof fn places_follow_points(one: Standing, other: Standing, now: [Issue], ids: [Text]) {
  require one.is_true_of(now, ids) and other.is_true_of(now, ids) and ids.has(one.id)

  claim (one.place == 1) == is_first(now, ids, one.id)
  claim if one.points == other.points { one.place == other.place }
  claim if one.points > other.points { one.place < other.place }
}
