// What the claims in quiz.stet mean. Keep this apart from the code there. None of this runs.
part of quiz

// Each statement has the response that this voter saved for it, and the stance of each candidate
// who saved one.
pub spec fn are_as_saved(
  issues: [Issue],
  written: [ShownStatement],
  db: State,
  user: User,
  race_id: Str,
) -> Bool {
  issues.size == written.size and every i, statement in written {
    issues[i].response == db.saved_response(user, race_id, statement.id) and every id: Text {
      issues[i].stances.get(id) == db.saved_stance(race_id, id, statement.id)
    }
  }
}

// The verdict and the figures are those of these issues, and she's asked the statement that was
// picked, for just as long as the verdict is undecided.
pub spec fn Quiz.follows_from(
  self,
  issues: [Issue],
  written: [ShownStatement],
  nominees: [Nominee],
) -> Bool {
  opaque

  ids = nominees.map(it => it.id)
  @verdict == judge(issues, ids, @seats)
    and is_ranking(@standings, issues, nominees, @seats)
    and @full_marks == issues.sum(issue => issue.response.weight())
    and @answered == issues.count(issue => issue.response is :answered(_))
    and @skipped == issues.count(issue => issue.response is :skipped)
    and @unasked == issues.count(issue => issue.response is :unasked)
    and (@question is not none) == (@verdict is :undecided)
    and (@so_far is not none) == (@verdict is :undecided and @answered > 0)
    and (@so_far is none or @so_far == judge_so_far(issues, ids, @seats))
    and if @question is some(question) {
      next_pick(issues, ids, @seats) is some(pick)
        and pick.index < written.size
        and question.statement == written[pick.index]
    }
}
