// The ranking that a voter is sent, with each candidate's figures and labels.
part ranking_spec

import ./candidates { Nominee }
import ./matching/labels
import ./matching/score { Issue, best_score, score }
import ./matching/seats { Lead, Lot, Seats, is_match, lot_of, matches_fit_the_seats }

pub data Standing {
  key id: Text,
  name: Text,
  place: Int,
  points: Int,
  best: Int,
  lot: Lot,
  is_safe: Bool,  // They'll end as a match. It's never said in a race with one seat.
  is_out: Bool,   // They'll end neither a match nor tied.
}

pub fn rank(issues: [Issue], nominees: [Nominee], seats: Seats) -> List<Standing> {
  claim is_ranking(result, issues, nominees, seats)
  claim are_earned(result, seats)

  ids = nominees.map(it => it.id)
  scores = ids.map(id => score(issues, id))
  lead = Lead(issues, ids, seats)
  safe: List<Text> = if seats > 1 { labels.safe(issues, ids, seats) } else { [] }
  out = labels.out(issues, ids, seats)
  standings = nominees.map((Nominee { id, name }) => {
    points = score(issues, id)
    standing = Standing {
      id,
      name,
      place: 1 + scores.count(other => other > points),
      points,
      best: best_score(issues, id),
      lot: lead.lot(id),
      is_safe: safe.has(id),
      is_out: out.has(id),
    }

    prove standing.is_true_of(issues, ids, seats)
    standing
  })

  spec unsorted = standings
  ranked = standings.sorted_by(standing => -standing.points)
  proof permutation_map(ranked, unsorted, it => Nominee { id: it.id, name: it.name })
  prove identical(unsorted.map(it => Nominee { id: it.id, name: it.name }), nominees)
  proof matches_fit_the_seats(issues, ids, seats)
  prove nominees.count(it => is_match(issues, ids, seats, it.id)) <= seats
  prove unsorted.count(it => it.lot is :matched)
    == nominees.count(it => is_match(issues, ids, seats, it.id))
  prove ranked.count(it => it.lot is :matched) <= seats
  prove every one in ranked { one.is_true_of(issues, ids, seats) }
  proof matches_are_earned(ranked, issues, ids, seats)
  ranked
}
