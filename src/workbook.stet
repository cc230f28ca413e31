// Works out the values of series from their definitions, and explains each of them.
import json { Json }
import ./code { Code }
import ./number { Number }
import ./period { Period, Span }
import ./reading { Conversion, Reading, Readings }

const shown_places = 6

// `value` is `exact`, rounded for showing.
pub data Value { series: Code, period: Period, value: Text, exact: Number, origin: Origin }
pub Value is Json

pub type Origin = observation(Observed)
pub Origin is Json { tag = :member("type") }

pub data Observed { series: Code, value: Number, conversions: List<Conversion> }

// A series has to be added after all of those that it reads.
pub type Workbook { readings: Map<Code, Readings> = Map() }

pub fn Workbook.new() -> Workbook { Workbook {} }

pub fn Workbook.add_original(edit self, code: Code, observations: Map<Period, Number>) {
  var readings: Readings = Map()
  for period, value in observations { readings[period] = Reading(code, value) }
  @readings[code] = readings
}

pub fn Workbook.add_joined(edit self, code: Code, older: Code, successor: Code, factor: Number) {
  conversion = Conversion { splice: code, factor }
  joined = reading.join(@readings[older], @readings[successor], conversion)
  @readings[code] = joined
}

pub fn Workbook.amounts(self, code: Code) -> Map<Period, Number> {
  Map.of_pairs(@readings[code].map((period, each) => (period, each.value)))
}

pub fn Workbook.value(self, code: Code, period: Period) -> Value? {
  found = try @readings[code].get(period)
  observed = Observed {
    series: found.source,
    value: found.observed,
    conversions: found.conversions,
  }

  value = found.value.rounded(shown_places)
  Value { series: code, period, value, exact: found.value, origin: :observation(observed) }
}

pub fn Workbook.values(self, code: Code, span: Span) -> List<Value> {
  // They're in order, and no period is there twice.
  claim every at in 1..result.size { result[at - 1].period.index < result[at].period.index }

  var values = List<Value>()
  for index in span.from.index..span.to.index + 1 {
    invariant every value in values { value.period.index < index }
    invariant every at in 1..values.size { values[at - 1].period.index < values[at].period.index }

    if @value(code, Period { frequency: span.frequency(), index }) is some(value) {
      values.push(value)
    }
  }

  values
}
