// The share of a minute that counts, and how a `count` clause writes one, such as 50% or 3/4.
import ./calendar { seconds_per_minute }
import ./words { Words }

// How many seconds of a minute count.
pub type Share = Int where 0 <= it <= seconds_per_minute

// What a `count` clause may give. A whole minute needs no clause, and none of it is an excuse.
pub type PartialShare = Share where 0 < it < seconds_per_minute

pub data WrittenShare { seconds: PartialShare, text: Text }

const example = "a share in whole numbers, such as 50% or 3/4"

// Returns how many seconds of a minute a fraction is, if that's a share. Nothing is rounded.
pub fn seconds_of(numerator: Size, denominator: Size) -> PartialShare? {
  claim every seconds in 1..=59 {
    (result == seconds) == (denominator > 0 and seconds * denominator == 60 * numerator)
  }

  scaled = numerator * seconds_per_minute
  if denominator == 0 or scaled % denominator != 0 { return none }
  PartialShare.of(scaled / denominator)
}

// Returns a whole number, and how it was written.
fn read_whole_number(edit words: Words) -> (Size, Text) {
  figure = copy words.peek_figure()
  if figure.has('.') { fail words.expected(example) }
  (words.number(example).units / 1000, figure)
}

pub fn read(edit words: Words) -> WrittenShare {
  start = copy words
  (numerator, above) = read_whole_number(edit words)
  (denominator, text) = if words.eat_mark("%") {
    (100, "{above}%")
  } else if words.eat_mark("/") {
    (number, below) = read_whole_number(edit words)
    (number, "{above}/{below}")
  } else {
    fail start.expected(example)
  }

  seconds = seconds_of(numerator, denominator)
    else fail start.mistake("{text} of a minute isn't a whole number of seconds from 1 to 59")
  WrittenShare { seconds, text }
}
