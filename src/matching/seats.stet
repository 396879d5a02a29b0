// Who holds a race's seats, as a voter's answers stand.

pub type Seats = Int where 1 <= it <= 10, "Enter a number from 1 to 10."
