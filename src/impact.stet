// Follows a change of scale from an old series, through the formulas that depend on it, to the
// drafts. What only depended on the successor keeps its scale.
import sql
import server/db { Tx }
import ./code { Code }
import ./definitions { Defined }
import ./expression { Expression }
import ./flags { Concern }
import ./layout { Row }
import ./number { Number }
import ./scale { Finding, Scale }

pub data Impact { rescaled_formulas: List<Code> = [], concerns: List<Concern> = [] }

pub data Rescaling { splice: Code, older: Code, factor: Number }

data DraftRow is sql.Row { draft: Int, position: Int, content: Row }

// This has to come before the redirects, after which the two series can't be told apart.
pub fn assess(edit tx: Tx, change: Rescaling) -> Impact {
  var impact = Impact {}
  if change.factor == Number(1) { return impact }

  var scales = Map.of_pairs([(change.older, Scale.power(1))])
  for Defined { code, definition } in definitions.with_dependents(edit tx, [change.older]) {
    :formula(formula) = definition else continue
    assessment = scale.assess(formula, scales)
    impact.concerns += assessment.findings.map(finding => change.in_formula(code, finding))
    if assessment.scale != scale.unchanged {
      scales[code] = assessment.scale
      impact.rescaled_formulas.push(code)
      impact.concerns.push(change.of_whole_formula(code, formula, assessment.scale))
    }
  }

  rows = tx.all<DraftRow>(
    "select * from draft_row where series = any({scales.keys()}) order by draft, position"
  )
  for row in rows {
    impact.concerns += change.in_row(row, scales[row.content.series])
  }

  impact
}

fn Rescaling.in_formula(self, formula: Code, finding: Finding) -> Concern {
  match finding {
    :threshold(place, threshold, against) => {
      multiply_by = against.multiplier(@factor)
      Concern {
        splice: @splice,
        formula,
        kind: :threshold,
        place: "{place}",
        threshold,
        multiply_by,
      }
    }
    :mixed_scales(place) => Concern {
      splice: @splice,
      formula,
      kind: :mixed_scales,
      place: "{place}",
    }
  }
}

// Its unit, or a number that it multiplies or divides by, may have assumed the old scale. Only an
// economist can tell.
fn Rescaling.of_whole_formula(self, code: Code, formula: Expression, moved: Scale) -> Concern {
  Concern {
    splice: @splice,
    formula: code,
    kind: :rescaled,
    place: "{formula}",
    multiply_by: moved.multiplier(@factor),
  }
}

fn Rescaling.in_row(self, row: DraftRow, against: Scale) -> List<Concern> {
  alerts = [("alert_above", row.content.alert_above), ("alert_below", row.content.alert_below)]
  alerts.filter_map(((name, alert)) => {
    threshold = try alert
    if not against.upsets(threshold) { return none }
    Concern {
      splice: @splice,
      draft: row.draft,
      kind: :threshold,
      place: "{name} of row {row.position}, {row.content.label}",
      threshold,
      multiply_by: against.multiplier(@factor),
    }
  })
}
