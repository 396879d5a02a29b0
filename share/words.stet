// How statements and names are compared. Spaces aren't words, so those at either end are ignored,
// and any run of them inside counts as one. Tabs, line breaks and no-break spaces are spaces too.
import unicode

pub fn are_the_same(one: Str, other: Str) -> Bool { unicode.words(one) == unicode.words(other) }

pub fn are_the_same_but_for_case(one: Str, other: Str) -> Bool {
  are_the_same(unicode.name_key(one), unicode.name_key(other))
}
