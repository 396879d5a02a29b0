// What a moderator is told about a race that has opened. The page says these in place of a form,
// and the server refuses with the same words.

pub const to_add_a_candidate =
  "This race has opened, so an admin is needed to add a candidate or put one back."

pub const to_edit_details =
  "This race has opened, so an admin is needed to change its seats, title or summary."
