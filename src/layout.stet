// What a table shows, whether it's a draft or has been published.
import json { Json }
import sql
import ./code { Code }
import ./number { Number }
import ./period { Period, Span }
import ./series { Series, Title }
import ./workbook { Value }

// The alerts are fixed thresholds. A table lists the periods in which the series passes them.
pub data Row {
  label: Title,
  series: Code,
  alert_above: Number? = none,
  alert_below: Number? = none,
}

pub Row is Json
pub Row is sql.Row

pub type Rows = List<Row> where 1 <= it.size <= 500

pub data Layout { title: Title, periods: Span, rows: Rows }
pub Layout is Json

pub fn Layout.codes(self) -> List<Code> { @rows.map(row => row.series) }

pub data Table { title: Title, periods: Span, rows: List<FilledRow>, workings: List<Value> }
pub Table is Json

pub data FilledRow {
  label: Title,
  series: Series,
  values: List<Value>,
  alert_above: Alert?,
  alert_below: Alert?,
}

pub data Alert { threshold: Number, periods: List<Period> }

// Whether each alert lists just the periods whose exact value is strictly past its threshold.
pub spec fn FilledRow.has_alerts_of(self, row: Row) -> Bool {
  @alert_above?.threshold == row.alert_above
    and @alert_below?.threshold == row.alert_below
    and every period: Period {
      if @alert_above is some(above) {
        above.periods.has(period) == any value in @values {
          value.period == period and above.threshold.fraction().is_below(value.exact.fraction())
        }
      }
    }
    and every period: Period {
      if @alert_below is some(below) {
        below.periods.has(period) == any value in @values {
          value.period == period and value.exact.fraction().is_below(below.threshold.fraction())
        }
      }
    }
}

pub fn Row.filled(self, shown: Series, take values: List<Value>) -> FilledRow {
  claim result.values == old values and result.has_alerts_of(self)

  alert_above = @alert_above.map(threshold => alert(values, threshold, 1))
  alert_below = @alert_below.map(threshold => alert(values, threshold, -1))
  FilledRow { label: @label, series: shown, values, alert_above, alert_below }
}

// `side` is what `compare` returns for a value that has passed the threshold.
fn alert(values: [Value], threshold: Number, side: Int) -> Alert {
  periods = values.filter_map(value => {
    if value.exact.compare(threshold) == side { value.period } else { none }
  })

  Alert { threshold, periods }
}
