// What a table shows, whether it's a draft or has been published.
import json { Json }
import sql
import ./code { Code }
import ./number { Number }
import ./period { Period, Span }
import ./series { Series, Title }
import ./workbook { Value }

// The alerts are fixed thresholds. A table lists the periods in which the series passes them.
pub data Row {
  label: Title,
  series: Code,
  alert_above: Number? = none,
  alert_below: Number? = none,
}

pub Row is Json
pub Row is sql.Row

pub type Rows = List<Row> where 1 <= it.size <= 500

pub data Layout { title: Title, periods: Span, rows: Rows }
pub Layout is Json

pub fn Layout.codes(self) -> List<Code> { @rows.map(row => row.series) }

pub data Table { title: Title, periods: Span, rows: List<FilledRow>, workings: List<Value> }
pub Table is Json

pub data FilledRow {
  label: Title,
  series: Series,
  values: List<Value>,
  alert_above: Alert?,
  alert_below: Alert?,
}

pub data Alert { threshold: Number, periods: List<Period> }

pub fn Row.filled(self, shown: Series, take values: List<Value>) -> FilledRow {
  alert_above = @alert_above.map(threshold => alert(values, threshold, 1))
  alert_below = @alert_below.map(threshold => alert(values, threshold, -1))
  FilledRow { label: @label, series: shown, values, alert_above, alert_below }
}

// `side` is what `compare` returns for a value that has passed the threshold.
fn alert(values: [Value], threshold: Number, side: Int) -> Alert {
  periods = values.filter_map(value => {
    if value.exact.compare(threshold) == side { value.period } else { none }
  })

  Alert { threshold, periods }
}
