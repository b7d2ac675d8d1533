// Reads the words, numbers and titles of a contract. Capitals and line breaks make no difference,
// and # begins a comment.
import scan
import ./calendar { Length }
import ./mistake { Mistake }

const word_bytes = ascii_set_where(c => c is 'a'..='z' | 'A'..='Z' | '0'..='9' | '-' | '_')

const label_bytes =
  ascii_set_where(c => c is 'a'..='z' | 'A'..='Z' | '0'..='9' | '-' | '.' | '(' | ')')

const figure_bytes = ascii_set("0123456789-:.,")

// Three places are enough for tonnes, which are weighed to the kilogram.
pub type Number = Decimal(3)

// A place in a contract. It owns nothing, so to look ahead, or to keep a place for a later mistake,
// make a copy.
pub type Words { input: scan.Scanner, line_breaks_passed: Int = 0 }

pub fn Words.new(text: Str) -> Words {
  var words = Words { input: scan.new(text, scan.Comments { line: "#" }) }
  _ = words.eat_mark("\u{feff}")  // Notepad may begin a file with a byte-order mark.
  words
}

// The spelling by which names are compared, so that "Hoses off" in a log is the event hoses-off.
pub fn name_key(name: Str) -> Text {
  name.lower_ascii().replace("_", " ").words().list().join("-")
}

pub fn Words.is_at_end(self) -> Bool { @input.is_at_end() }

// The line of what comes next.
pub fn Words.line(self) -> Int { @line_breaks_passed + 1 }

pub fn Words.mistake(self, take message: Text) -> Mistake { Mistake { line: @line(), message } }

pub fn Words.expected(self, what: Str) -> Mistake {
  found = if @input.rest.words().first() is some(word) { "'{word}'" } else { "the end of the file" }
  @mistake("expected {what}, but found {found}")
}

fn Words.peek(self, bytes: AsciiSet) -> Str { @input.rest[..@input.rest.skip(0, bytes)] }

// Returns the next word as a name's key, or an empty text if something else is next.
pub fn Words.peek_word(self) -> Text {
  is_word = @input.peek_byte() is some(byte) and byte.is_letter()
  if is_word { @peek(word_bytes).lower_ascii().replace("_", "-") } else { "" }
}

// Returns the next number, date or time of day, or an empty text if something else is next.
// A comma after it is punctuation.
pub fn Words.peek_figure(self) -> Str { @peek(figure_bytes).trim_suffix(",") }

// Skips comments too. No token has a line break in it, so they're all counted here.
fn Words.skip_space(edit self) {
  start = @input.offset()
  _ = @input.skip_to_token()
  @line_breaks_passed += @input.text_since(start).bytes.count(byte => byte == '\n')
}

fn Words.skip(edit self, bytes: AsciiSet) {
  @input.skip_while(bytes)
  @skip_space()
}

pub fn Words.skip_word(edit self) { @skip(word_bytes) }

pub fn Words.skip_figure(edit self) { _ = @eat_mark(@peek_figure()) }

pub fn Words.eat(edit self, keyword: Str) -> Bool {
  is_next = @peek_word() == keyword
  if is_next { @skip_word() }
  is_next
}

pub fn Words.eat_mark(edit self, mark: Str) -> Bool {
  is_next = @input.eat(mark)
  @skip_space()
  is_next
}

// Reads each of the phrase's words, which may also be punctuation marks.
pub fn Words.insist_on(edit self, phrase: Str) {
  for word in phrase.words() {
    is_found = if word[0].is_letter() { @eat(word) } else { @eat_mark(word) }
    if not is_found { fail @expected("'{phrase}'") }
  }
}

// Reads a clause's number as the contract gives it, such as 6, 12.1 or 6(c).
pub fn Words.label(edit self) -> Text {
  label = copy @peek(label_bytes)
  if label.is_empty() { fail @expected("the clause's number") }
  @skip(label_bytes)
  label
}

// Reads a text in double quotes, if one is next.
pub fn Words.quoted(edit self) -> Text? {
  line = @line()
  if not @input.eat("\"") { return none }
  text = copy @input.eat_until_one_of(ascii_set("\"\n"))
  if not @eat_mark("\"") { fail Mistake { line, message: "a closing \" is missing" } }

  text
}

// Commas have to group thousands, so that 12,50 isn't taken for 1250, or 0,750 for 750.
fn is_whole_number(text: Str) -> Bool {
  groups = text.split(',').list()
  groups.all(group => not group.is_empty() and group.bytes.all(byte => byte.is_digit()))
    and (groups.size == 1
      or (groups[0].size <= 3
        and not text.starts_with("0")
        and groups[1..].all(group => group.size == 3)))
}

// Reads a number such as 18,000 or 2.5, with at most this many decimal places.
pub fn Words.number(edit self, what: Str, max_places: Int = 3) -> Number {
  figure = @peek_figure()
  (whole, fraction) = figure.cut('.')
  if not is_whole_number(whole) or fraction == "" { fail @expected(what) }
  if fraction is some(digits) {
    if not digits.bytes.all(byte => byte.is_digit()) { fail @expected(what) }
    if digits.size > max_places {
      fail @mistake("{figure} has more than {max_places} decimal places")
    }
  }

  number = Number.read(figure.replace(",", "")) else fail @mistake("{figure} is too large")
  @skip_figure()
  number
}

pub fn Words.eat_unit(edit self) -> Length? {
  minutes = match @peek_word() {
    "minute" | "minutes" => 1
    "hour" | "hours" => calendar.hour
    "day" | "days" => calendar.day
    else => return none
  }

  @skip_word()
  minutes
}

// Reads a length of time such as 6 hours, 1.5 days or 2 days 30 minutes.
pub fn Words.length(edit self) -> Length {
  var total: Length = 0
  loop {
    line = @line()
    number = @number("a length of time, such as 6 hours")
    unit = @eat_unit() else fail @expected("'minutes', 'hours' or 'days'")
    thousandths = i128(number.units) * unit
    if thousandths % 1000 != 0 {
      fail Mistake { line, message: "a length of time has to be a whole number of minutes" }
    }

    total = Length.of(total + thousandths / 1000)
      else fail Mistake { line, message: "that length of time is longer than the calendar" }
    if @peek_figure().is_empty() { return total }
  }
}
