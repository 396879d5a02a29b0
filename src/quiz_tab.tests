// How scenes open Vera's quiz screen, press its buttons and read it.
import test_tabs { BrowserTab, css }
import ./matching/seats { Seats }
import ./town { Town, usual_marks }

// ## Its controls

pub const double = "This matters to me: count it double"
pub const look = "Show my result so far"
pub const undo = "Undo last answer"
pub const go_back = "Go back to what you skipped"

// ## Taking the quiz

pub fn open_quiz(town: Town) -> BrowserTab { town.vera.open_tab("/races/{town.race}") }

// Checks that she's asked about this topic, and presses these buttons.
pub fn reply(tab: BrowserTab, topic: Str, buttons: [Str]) {
  expect asked(tab) == "More {topic}."
  for button in buttons { tab.click(button) }
}

// Vera has opened her quiz, and agreed with Parks. By default the race is `Town.usual`, where Ann
// alone then has a point, and Buses is asked next.
pub fn after_parks(marks: [Str] = usual_marks, seats: Seats = 1) -> (Town, BrowserTab) {
  town = Town.council(marks, seats: seats)
  tab = open_quiz(town)
  reply(tab, "Parks", ["Agree"])
  (town, tab)
}

// ## The question card

// The statement's words. They're empty if there's no card.
pub fn asked(tab: BrowserTab) -> Text { tab.texts(css(".question h2")).join("") }

pub fn why(tab: BrowserTab) -> Text { tab.texts(css(".why")).join("") }

// ## The outcome

pub const may_reorder = "More answers could still reorder your matches."

// The badge and the headline.
pub fn outcome(tab: BrowserTab) -> List<Text> { tab.texts(css(".outcome .badge, .outcome h2")) }

pub fn explanation(tab: BrowserTab) -> Text { tab.texts(css(".explanation")).join("") }

// Her matches, then what's said of the seats left, and then those who are tied.
pub fn slate(tab: BrowserTab) -> List<Text> { tab.texts(css(".slate li, .seats-left")) }

// The top score, and how many are answered, skipped and not asked.
pub fn counts(tab: BrowserTab) -> List<Text> { tab.texts(css(".outcome dd")) }

// The headings under "What decided it".
pub fn compared(tab: BrowserTab) -> List<Text> { tab.texts(css(".reasons h3")) }

// Goes to the ballot, and reads the foot of the race's card.
pub fn ballot_card(tab: BrowserTab) -> List<Text> {
  tab.click("Ballot")
  tab.texts(css(".progress p, .progress li, .progress a"))
}

// ## The ranking

// Each row's name and points, as in "Ann 2 points".
pub fn ranking(tab: BrowserTab) -> List<Text> {
  tab.texts(css(".standing strong, .standing .points")).chunks(2).map(row => row.join(" "))
}

pub fn points(tab: BrowserTab) -> List<Text> { tab.texts(css(".standing .points")) }
pub fn safe(tab: BrowserTab) -> List<Text> { tab.texts(css(".standing:has(.safe) strong")) }
pub fn out(tab: BrowserTab) -> List<Text> { tab.texts(css(".out strong")) }
