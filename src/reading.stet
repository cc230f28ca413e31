// A value together with the figure that it came from, and the joining of two series of them.
import json { Json }
import ./code { Code }
import ./fractions { Fraction }
import ./number { Number }
import ./period { Period }
import ./vintages { Vintage }

// What an original series has for a period. The box keeps a figure small if it hasn't been revised.
pub data Figure { value: Number, revised: Box<Revised>? = none }
pub data Revised { vintage: Vintage, first_value: Number }

// `splice` is the code of the joined series that it made. Only a relink's factor has a vintage.
pub data Conversion { splice: Code, factor: Number, vintage: Vintage? = none }
pub Conversion is Json

pub type Reading {
  pub readonly value: Number,
  pub readonly source: Code,
  pub readonly observed: Figure,
  pub readonly conversions: List<Conversion>,
}
  // The source and the conversions give exactly the value, after any number of splices.
  claim is_explained_by(@value, @observed.value, @conversions)

pub Reading is Equal

// Whether the observation, times each of the factors, is exactly the value.
pub spec fn is_explained_by(value: Number, observed: Number, conversions: [Conversion]) -> Bool {
  value.is_ratio(
    observed.top.value() * product_of_tops(conversions),
    observed.bottom.value() * product_of_bottoms(conversions),
  )
}

spec fn product_of_tops(conversions: [Conversion]) -> Int {
  last = conversions.last() else return 1
  product_of_tops(conversions[..conversions.size - 1]) * last.factor.top.value()
}

spec fn product_of_bottoms(conversions: [Conversion]) -> Int {
  claim result > 0

  last = conversions.last() else return 1
  product_of_bottoms(conversions[..conversions.size - 1]) * last.factor.bottom.value()
}

pub proof fn same_origin(first: Reading, second: Reading) {
  claim if first.observed == second.observed and first.conversions == second.conversions {
    first.value.equals(second.value.fraction())
  }

  product = Fraction {
    top: first.observed.value.top.value() * product_of_tops(first.conversions),
    bottom: first.observed.value.bottom.value() * product_of_bottoms(first.conversions),
  }

  if second.value.equals(product) {
    fractions.equal_in_turn(first.value.fraction(), product, second.value.fraction())
  }
}

pub fn Reading.new(source: Code, observed: Figure) -> Reading {
  claim result.source == source and result.observed == observed
  claim result.value == observed.value and result.conversions.is_empty()

  Reading { value: observed.value, source, observed, conversions: [] }
}

fn Reading.converted(self, conversion: Conversion) -> Reading {
  claim result.source == @source and result.observed == @observed
  claim result.conversions == @conversions + [conversion]

  (value, conversions) = (@value.times(conversion.factor), @conversions + [conversion])
  spec (top, bottom) = (conversion.factor.top.value(), conversion.factor.bottom.value())
  prove product_of_tops(conversions) == product_of_tops(@conversions) * top
  prove product_of_bottoms(conversions) == product_of_bottoms(@conversions) * bottom
  proof number.product_of_ratio(
    @value,
    conversion.factor,
    value,
    @observed.value.top.value() * product_of_tops(@conversions),
    @observed.value.bottom.value() * product_of_bottoms(@conversions),
  )

  Reading { value, source: @source, observed: @observed, conversions }
}

pub type Readings = Map<Period, Reading>

pub fn join(older: Readings, successor: Readings, conversion: Conversion) -> Readings {
  // No period is lost, and none is made up.
  claim every period: Period {
    result.has(period) == (older.has(period) or successor.has(period))
  }

  // The successor wins, and its figures stay as they are.
  claim every period, reading in successor { result.get(period) == reading }

  // The older series fills in the rest, on the successor's scale.
  claim every period, reading in older {
    successor.has(period)
      or (result.get(period) is some(filled)
        and filled.source == reading.source
        and filled.observed == reading.observed
        and filled.conversions == reading.conversions + [conversion])
  }

  var joined = copy successor
  for period, reading in older {
    if not successor.has(period) { joined[period] = reading.converted(conversion) }
  }

  joined
}
