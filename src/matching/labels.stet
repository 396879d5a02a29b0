// Whom the ranking calls "Safe", and who "can't catch up". Both take one rival at a time, and count
// a skipped statement as remaining.
import ./score { Issue, score }
import ./seats { Lead, Seats, counts_no_more, is_leader, is_match }
import ./verdict { can_catch }

// They have a point, and there's a seat for everyone who is level or ahead, as they are themselves,
// or who could catch them.
pub spec fn is_safe(issues: [Issue], candidates: [Text], seats: Seats, id: Str) -> Bool {
  score(issues, id) > 0
    and candidates.count(other => {
      score(issues, other) >= score(issues, id) or can_catch(issues, :unanswered, other, id)
    }) <= seats
}

// Enough leaders to fill the seats are ahead, and can't be caught by them.
pub spec fn is_out(issues: [Issue], candidates: [Text], seats: Seats, id: Str) -> Bool {
  opaque

  candidates.count(other => {
    is_leader(issues, candidates, seats, other)
      and score(issues, other) > score(issues, id)
      and not can_catch(issues, :unanswered, id, other)
  }) >= seats
}

pub fn safe(issues: [Issue], candidates: [Text], seats: Seats) -> List<Text> {
  claim every id in candidates { result.has(id) == is_safe(issues, candidates, seats, id) }

  prove every id in candidates {
    if is_safe(issues, candidates, seats, id) { is_match(issues, candidates, seats, id) }
  } by {
    counts_no_more(
      candidates,
      it => score(issues, it) >= score(issues, id),
      it => {
        score(issues, it) >= score(issues, id) or can_catch(issues, :unanswered, it, id)
      },
    )
  }

  matches = Lead(issues, candidates, seats).matches
  matches.filter(id => count_threats(issues, candidates, id) <= seats)
}

fn count_threats(issues: [Issue], candidates: [Text], id: Str) -> Int {
  claim never panics
  claim result == candidates.count(other => {
    score(issues, other) >= score(issues, id) or can_catch(issues, :unanswered, other, id)
  })

  points = score(issues, id)
  candidates.count(
    other => score(issues, other) >= points or can_catch(issues, :unanswered, other, id)
  )
}

pub fn out(issues: [Issue], candidates: [Text], seats: Seats) -> List<Text> {
  claim result == candidates.filter(id => is_out(issues, candidates, seats, id))

  leaders = Lead(issues, candidates, seats).leaders
  candidates.filter(id => is_out_of_reach(issues, candidates, seats, leaders, id))
}

fn is_out_of_reach(
  issues: [Issue],
  candidates: [Text],
  seats: Seats,
  leaders: [Text],
  id: Text,
) -> Bool {
  proved require leaders == candidates.filter(it => is_leader(issues, candidates, seats, it))
  claim never panics
  claim result == is_out(issues, candidates, seats, id)

  proof counts_no_more(
    candidates,
    it => is_leader(issues, candidates, seats, it)
      and score(issues, it) > score(issues, id)
      and not can_catch(issues, :unanswered, id, it),
    it => score(issues, it) > score(issues, id),
  )

  if leaders.has(id) { return false }
  points = score(issues, id)
  leaders.count(it => score(issues, it) > points and not can_catch(issues, :unanswered, id, it))
    >= seats
}
