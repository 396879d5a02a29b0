import ./rows { four_candidates, issues_of }

fn labeled(rows: [Str], seats: Seats) -> (List<Text>, List<Text>) {
  issues = issues_of(rows)
  (safe(issues, four_candidates, seats), out(issues, four_candidates, seats))
}

test "of two who are level, only the one whom nobody else could catch is safe" {
  open = each("? +-+-", "s +-+-")
  expect labeled(["A ++--", "A ++--", open, "? +---"], 2) == (["bo"], ["cy"])
}

test "nobody is safe without a point, even with a seat for everyone" {
  expect labeled(["a +---"], 4) == (["ann"], [])
}

test "someone can catch up while they could reach the last seat" {
  rows = ["A +++-", "A ++--", "A +---", "? --+-"]
  expect labeled(rows, 1).1 == ["bo", "cy", "di"]
  expect labeled(rows, 2) == (["ann"], ["di"])
  expect labeled(rows, 3) == (["ann", "bo"], [])  // Di could reach Cy.
}

test "only leaders count against someone" {
  // Di could catch Ann, who leads, though never Bo.
  expect labeled(["A ++--", "a +---", "? -+-+", "? -+-+"], 1).1 == ["cy"]
}
