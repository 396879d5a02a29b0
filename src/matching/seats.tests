import ./rows { four_candidates, issues_of }

fn lots(rows: [Str], seats: Seats) -> List<Lot> {
  lead = Lead(issues_of(rows), four_candidates, seats)
  four_candidates.map(id => lead.lot(id))
}

test "candidates who are level all match if there's a seat for each, and else none does" {
  rows = ["a +++-", "a +---"]
  expect lots(rows, 1) == [:matched, :neither, :neither, :neither]
  expect lots(rows, 2) == [:matched, :tied, :tied, :neither]
  expect lots(rows, 3) == [:matched, :matched, :matched, :neither]
}

test "a leader without a point is neither a match nor tied, however many seats there are" {
  expect Lead(issues_of(["a -+.-"]), four_candidates, 2).leaders == four_candidates
  expect lots(["a -+.-"], each(2, 4, 10)) == [:neither, :matched, :neither, :neither]
}
