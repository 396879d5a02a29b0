// What a voter's answers earn each candidate, and how far her remaining ones could move that.
// A candidate is known by their id. promises.stet proves that these figures mean what they say.

pub type Stance = agree | disagree
pub data Answer { stance: Stance, is_double: Bool = false }
pub type Response = unasked | skipped | answered(Answer)

// One statement, with the voter's response and each candidate's stance. A candidate who is silent
// has no entry.
pub data Issue { response: Response, stances: Map<Text, Stance> }

// Which statements are taken to remain. A skipped one is unanswered, but it isn't unasked.
pub type Remaining = unasked | unanswered

pub const double_weight = 2

pub type Points = Int where 0 <= it <= double_weight

pub fn Answer.weight(self) -> Points {
  if @is_double { double_weight } else { 1 }
}

pub fn Response.weight(self) -> Points {
  if self is :answered(answer) { answer.weight() } else { 0 }
}

pub table Response.is_among(self, remaining: Remaining) -> Bool {
  :unasked | _           => true
  :skipped | :unanswered => true
  _        | _           => false
}

pub fn Issue.points(self, candidate: Str) -> Points {
  // Silence never counts as agreement.
  claim if not @stances.has(candidate) { result == 0 }
  claim if @response is :answered(given) and @stances.get(candidate) == given.stance {
    result == if given.is_double { 2 } else { 1 }
  } else {
    result == 0
  }

  :answered(answer) = @response else return 0
  if @stances.get(candidate) == answer.stance { answer.weight() } else { 0 }
}

// Whether some answer would earn `rival` points, and `leader` none.
pub fn Issue.can_favor(self, rival: Str, leader: Str) -> Bool {
  @stances.has(rival) and @stances.get(rival) != @stances.get(leader)
}

// Whether it remains, and some answer would earn one of them points.
pub fn Issue.could_score(self, remaining: Remaining, candidates: [Text]) -> Bool {
  claim result == (@response.is_among(remaining) and any id in candidates { @stances.has(id) })

  @response.is_among(remaining) and candidates.any(id => @stances.has(id))
}

// Points are never lost, and the voter may skip the rest, so this is also the worst possible score.
pub fn score(issues: [Issue], candidate: Str) -> Int {
  issues.sum(issue => issue.points(candidate))
}

pub fn best_score(issues: [Issue], candidate: Str) -> Int {
  issues.sum(issue => issue.best_points(candidate))
}

fn Issue.best_points(self, candidate: Str) -> Points {
  is_open = @response.is_among(:unanswered) and @stances.has(candidate)
  if is_open { double_weight } else { @points(candidate) }
}

// The most that the remaining statements could gain `rival` on `leader`. Where the two take the
// same side they rise together, so this is often far less than their best and worst scores suggest.
pub fn possible_gain(issues: [Issue], remaining: Remaining, rival: Str, leader: Str) -> Int {
  claim result == 0 or any issue in issues {
    issue.response.is_among(remaining) and issue.stances.get(rival) != issue.stances.get(leader)
  }

  issues.sum(issue => issue.possible_gain(remaining, rival, leader))
}

fn Issue.possible_gain(self, remaining: Remaining, rival: Str, leader: Str) -> Points {
  if @response.is_among(remaining) and @can_favor(rival, leader) { double_weight } else { 0 }
}
