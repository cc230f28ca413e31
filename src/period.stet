// The periods that a series has values for.
import json { Json }
import sql { Row }

pub table Frequency | per_year: Int {
  annual            | 1
  quarterly         | 4
  monthly           | 12
}

pub Frequency is Json
pub Frequency is Row

// `index` counts periods from the start of year 0. A year has four digits, so the periods of one
// frequency sort in the same order as their texts, which the database relies on.
pub data Period { frequency: Frequency, index: Int } where is_in_range(frequency, index)

fn is_in_range(frequency: Frequency, index: Int) -> Bool {
  1000 * frequency.per_year <= index < 10_000 * frequency.per_year
}

// Returns none if that period's year doesn't have four digits.
pub fn Period.plus(self, periods: Int) -> Period? {
  index = try @index.checked_add(periods)
  if is_in_range(@frequency, index) { Period { frequency: @frequency, index } } else { none }
}

pub Period is Shown, FromText {
  misfit = "must be a period, such as 2024, 2024-Q3 or 2024-07"

  fn text(self) -> Text {
    (year, part) = (@index / @frequency.per_year, @index % @frequency.per_year + 1)
    match @frequency {
      :annual => "{year}"
      :quarterly => "{year}-Q{part}"
      :monthly => "{year}-{part.zero_pad(2)}"
    }
  }

  fn read(text: Str) -> Period? {
    (year, rest) = text.cut('-')
    part = rest else return period_in(year, :annual, 1)
    if part.strip_prefix("Q") is some(quarter) {
      return period_in(year, :quarterly, try read_digits(quarter, 1))
    }

    period_in(year, :monthly, try read_digits(part, 2))
  }
}

fn read_digits(text: Str, count: Size) -> u16? {
  if text.size == count { u16.of(try text.to_u64()) } else { none }
}

fn period_in(year: Str, frequency: Frequency, part: u16) -> Period? {
  index = Int(try read_digits(year, 4)) * frequency.per_year + part - 1
  if not (1 <= part <= frequency.per_year and is_in_range(frequency, index)) { return none }
  Period { frequency, index }
}

// The periods from one to another, including both.
pub data Span { from: Period, to: Period }
  where from.frequency == to.frequency and from.index <= to.index,
    "must run forward, between periods of one frequency"

pub Span is Json

pub fn Frequency.all_time(self) -> Span {
  claim every period: Period { result.has(period) == (period.frequency == self) }

  from = Period { frequency: self, index: 1000 * @per_year }
  Span { from, to: Period { frequency: self, index: 10_000 * @per_year - 1 } }
}

// The periods have to be in order, and there has to be one.
pub fn Span.covering(periods: [Period]) -> Span {
  Span { from: periods[0], to: periods[periods.size - 1] }
}

pub fn Span.frequency(self) -> Frequency { @from.frequency }

pub fn Span.size(self) -> Int { @to.index - @from.index + 1 }

pub fn Span.has(self, period: Period) -> Bool {
  claim result == @has_within(period, 0)

  period.frequency == @frequency() and @from.index <= period.index <= @to.index
}

// Whether the period is in the span, or at most `back` periods before it.
pub spec fn Span.has_within(self, period: Period, back: Int) -> Bool {
  period.frequency == @from.frequency and @from.index - back <= period.index <= @to.index
}

// Starts this many periods earlier, or at the first period of all.
pub fn Span.reaching_back(self, periods: Int) -> Span {
  claim every period: Period {
    if @has_within(period, periods) { result.has(period) }
  }

  Span { from: @from.plus(-periods) else @frequency().all_time().from, to: @to }
}

pub fn Span.periods(self) -> List<Period> {
  claim every period: Period { result.has(period) == @has(period) }
  claim result.all_distinct(each => each)

  List.filled_by(@size(), step => Period { frequency: @frequency(), index: @from.index + step })
}
