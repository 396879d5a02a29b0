// Reads a voter's result from her quiz, and puts it in words. The outcome and her card on the
// ballot both go by this. Only a verdict of `:settled` is ever called settled.
import locale
import /src/matching/verdict { Verdict }
import /src/quiz { Quiz }
import /src/ranking { Standing }

// A result that's shown while the quiz is still asking is her result so far.
pub fn stopped_early(current: Quiz) -> Bool { current.verdict is :undecided }

// What the result is called. Here `:undecided` means that she stopped before anyone had a point.
pub fn shown_verdict(current: Quiz) -> Verdict { current.so_far else current.verdict }

pub fn matches(current: Quiz) -> List<Standing> {
  current.standings.filter(it => it.lot is :matched)
}

// With several seats, this leaves the names to a `Slate`, since there may be 30 of them.
pub fn headline(current: Quiz) -> Text {
  verdict = shown_verdict(current)
  if current.seats > 1 and verdict is not (:no_match | :undecided) {
    count = matches(current).size
    if count == 0 { return "Nobody is a clear match" }
    so_far = if verdict is :unsettled { " so far" } else { "" }
    return "You have {count.with_noun("match", "matches")}{so_far}"
  }

  leaders = locale.list(current.standings.filter(it => it.place == 1).map(it => it.name))
  match verdict {
    :settled => "{leaders} is your closest match"
    :unsettled => "{leaders} is ahead"
    :tied => "{leaders} are tied"
    :no_match | :undecided => "Nobody matches you yet"
  }
}

pub fn explanation(current: Quiz) -> Text {
  if stopped_early(current) { return "You stopped early. More answers could change this." }

  has_one_seat = current.seats == 1
  has_skips = current.skipped > 0
  go_back = if has_skips { " You can still go back to what you skipped." } else { "" }
  match current.verdict {
    :settled if has_skips or current.unasked > 0 => if has_one_seat {
      "However you answered the rest, even counting them double, nobody could catch up."
    } else {
      "However you answered the rest, even counting them double, no match could be added, dropped or tied."
    }
    :settled => if has_one_seat {
      "You've answered every statement, and nobody agrees with you more."
    } else {
      "You've answered every statement, and nobody else agrees with you as much."
    }
    :unsettled => if has_one_seat {
      "There's nothing more worth asking. But if you go back to what you skipped, someone could still catch up."
    } else {
      "There's nothing more worth asking. But if you go back to what you skipped, your matches could still change."
    }
    :tied => if has_one_seat {
      "Nothing that's left to ask separates them.{go_back}"
    } else {
      "Nothing that's left to ask breaks the tie.{go_back}"
    }
    :no_match if has_skips => "No candidate has earned a point.{go_back}"
    :no_match => "No candidate has earned a point, and their positions leave nothing to ask."
    :undecided => never
  }
}
