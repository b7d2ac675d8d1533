// A contract's clauses, as they were written. parser.stet reads them, and apply.stet gives them the
// times in a log.
import ./bill { Rate }
import ./calendar { Length, Minute }
import ./periods { Span }
import ./share { Share, WrittenShare }
import ./timesheet { Phase }

// A moment is logged with one time, and a period with two.
pub type EventKind = moment | period

// The minutes in a day or a week.
pub type Cycle = Int where calendar.day <= it <= calendar.week

// A set of minutes.
pub type Condition =
  | logged(event: Text)
  | between(Span)
  | repeating(cycle: Cycle, offset: Length, length: Length)  // One begins at the minute `offset`.
  | defined(name: Text)
  | any_of(List<Condition>)
  | all_of(List<Condition>)
  | outside(Condition)
  | per_spell(SpellPart, Length, Condition)

// A spell is an unbroken run of minutes in which a condition holds. Each of these takes a length
// of time from every spell, or from beside it. `whole` takes the spells that are at least so long.
pub type SpellPart = before | opening | whole | after

// A point in time. If an event is logged more than once, it starts with the first and ends with the
// last.
pub type Time =
  | start_of(event: Text)
  | end_of(event: Text)
  | fixed(Minute)
  | after(Length, Time)
  | next(Condition, from: Time)
  | later(Time, Time)
  | only_if(Time, tested: Time, during: Condition)

pub data Heading { label: Text, title: Text?, line: Int }

pub data Clause<T> { heading: Heading, rule: T }

// An excuse or a `count` clause, which has some minutes count less than in full.
pub data Reduction { condition: Condition, phase: Phase, written_share: WrittenShare? = none }

// An excuse doesn't write its share, which is 0.
pub fn Reduction.share(self) -> Share { @written_share?.seconds else 0 }

pub data Contract {
  title: Text?,
  events: Map<Text, EventKind>,
  definitions: Map<Text, Condition>,
  allowance: Clause<Length>,
  demurrage: Clause<Rate>,
  despatch: Clause<Rate>?,
  starts: List<Clause<Time>>,
  stops: List<Clause<Time>>,
  reductions: List<Clause<Reduction>>,
}
