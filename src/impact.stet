// Follows a change of scale from an old series, through the formulas that depend on it, to the
// drafts, and finds the formulas that read both series. What only depended on the successor keeps
// its scale.
part impact_rule

import sql
import server/db { Tx }
import ./code { Code }
import ./definitions { Defined }
import ./expression { Expression, Operator, Reference }
import ./flags { Concern }
import ./fractions
import ./layout { Row }
import ./number { Number }
import ./scale { Finding, Scale }
import ./suggestions
import ./thresholds { Use }

// `scales` has each series that moves.
pub data Impact {
  scales: Map<Code, Scale> = Map(),
  rescaled_formulas: List<Code> = [],
  concerns: List<Concern> = [],
}

// `origin` is the series whose scale moves by the factor. In a splice that's the old series, and in
// a relink it's the joined one, by the code that it has now.
pub data Rescaling { splice: Code, origin: Code, factor: Number }

data DraftRow is sql.Row { draft: Int, position: Int, content: Row }

fn DraftRow.place(self) -> Text { "row {@position}, {@content.label}" }

// This has to come before the redirects, after which the two series can't be told apart.
pub fn assess(edit tx: Tx, change: Rescaling, successor: Code) -> Impact {
  claim if succeeds {
    any definitions.with_dependents(_, codes) returned dependents {
      codes == [change.origin] and any definitions.dependent_codes(_, asked) returned on_successor {
        asked == [successor] and any of_scale(_, given, listed) returned moved {
          given == change
            and listed == dependents
            and result.scales == moved.scales
            and result.rescaled_formulas == moved.rescaled_formulas
            and moved.concerns.is_prefix_of(result.concerns)
            and flags_both_sides(result.concerns[moved.concerns.size..], dependents, on_successor)
        }
      }
    }
  }

  dependents = definitions.with_dependents(edit tx, [change.origin])
  on_successor = definitions.dependent_codes(edit tx, [successor])
  var impact = of_scale(edit tx, change, dependents)
  impact.concerns += change.of_both_sides(dependents, on_successor)
  impact
}

// Such a formula goes on to read the joined series twice, so what it said about how the two differ
// is lost, even if no scale moves.
fn Rescaling.of_both_sides(self, on_older: [Defined], on_successor: [Code]) -> List<Concern> {
  claim flags_both_sides(result, on_older, on_successor)

  reached = Set.of(on_successor)
  on_older.filter_map(each => {
    :formula(formula) = each.definition else return none
    if not reached.has(each.code) { return none }
    Concern { splice: @splice, formula: each.code, kind: :both_sides, place: "{formula}" }
  })
}

// `dependents` is the origin and all that depends on it.
pub fn of_scale(edit tx: Tx, change: Rescaling, dependents: [Defined]) -> Impact {
  claim if succeeds
      and change.factor.is_positive()
      and not change.factor.equals(fractions.whole(1)) {
    any Rescaling.follow(given, listed) returned followed {
      given == change and listed == dependents and any rows_showing(_, moved) returned rows {
        moved == followed.scales.keys()
          and result.scales == followed.scales
          and result.rescaled_formulas == followed.rescaled_formulas
          and followed.concerns.is_prefix_of(result.concerns)
          and every concern in result.concerns[followed.concerns.size..] { concern.formula is none }
          and every row in rows { change.flags_row(result.concerns, row, followed.scales) }
      }
    }
  }

  if change.factor == Number(1) { return Impact {} }

  Impact { scales, rescaled_formulas, concerns: in_formulas } = change.follow(dependents)
  spec before = in_formulas
  var concerns = in_formulas
  rows = rows_showing(edit tx, scales.keys())
  for at, row in rows {
    invariant every concern in concerns[before.size..] { concern.formula is none }
    invariant every done in rows[..at] { change.flags_row(concerns, done, scales) }

    concerns += change.in_alerts(row, scales[row.content.series])
    if row.content.series == change.origin { concerns.push(change.of_whole_row(row)) }
  }

  Impact { scales, rescaled_formulas, concerns }
}

// The concerns are taken, since a large splice has no room for them beside its flags.
pub fn raise(
  edit tx: Tx,
  change: Rescaling,
  take concerns: List<Concern>,
  scales: Map<Code, Scale>,
) {
  // Each concern is saved as a flag, with its own suggestion or none.
  claim if succeeds {
    any Tx.insert_all_into<Concern>(_, _, saved) returned _ {
      suggestions.differ_only_by_withholding(old concerns, saved)
    }
  }

  suggestions.before_raising(edit tx, change.origin, edit concerns, scales)
  flags.raise(edit tx, concerns)
}

fn rows_showing(edit tx: Tx, codes: [Code]) -> List<DraftRow> {
  tx.all<DraftRow>("select * from draft_row where series = any({codes}) order by draft, position")
}

fn Rescaling.follow(self, dependents: [Defined]) -> Impact {
  claim if @can_follow(dependents) {
    result.scales.get(@origin) == Scale.power(1)
      and @moves_only(dependents, result.scales)
      and every each in dependents { @has_followed(each, result.scales, result) }
      and every concern in result.concerns {
        any each in dependents { is_due(concern, each, result.scales) }
      }
  }

  var scales = Map.of_pairs([(@origin, Scale.power(1))]), impact = Impact {}
  for at, each in dependents {
    invariant @moves_only(dependents[..at], scales)

    invariant if @can_follow(dependents) { scales.get(@origin) == Scale.power(1) }
    invariant if @can_follow(dependents) {
      every done in dependents[..at] { @has_followed(done, scales, impact) }
    }

    invariant if @can_follow(dependents) {
      every concern in impact.concerns {
        any done in dependents[..at] { is_due(concern, done, scales) }
      }
    }

    :formula(formula) = each.definition else continue
    spec before = scales
    (moves_by, concerns) = @of_formula(each.code, formula, scales)
    impact.concerns += concerns
    if moves_by != scale.unchanged {
      scales[each.code] = moves_by
      impact.rescaled_formulas.push(each.code)
    }

    prove every done in dependents[..=at] {
      if @can_follow(dependents) and done.definition is :formula(earlier) {
        scale.is_judged_alike(earlier, before, scales)
      }
    } by {
      if done.definition is :formula(earlier) { scale.same_scales(earlier, before, scales) }
    }
  }

  Impact { ..impact, scales }
}

// Returns its own scale, and its concerns.
fn Rescaling.of_formula(
  self,
  code: Code,
  formula: Expression,
  scales: Map<Code, Scale>,
) -> (Scale, List<Concern>) {
  claim result.0 == scale.scale_of(formula, scales)
  claim if @factor.is_positive() { @flags_formula(result.1, code, formula, scales) }
  claim every concern in result.1 {
    is_due(concern, Defined { code, definition: :formula(formula) }, scales)
  }

  assessment = scale.assess(formula, scales)
  var concerns = assessment.findings.map(finding => @in_formula(code, finding))
  if assessment.scale != scale.unchanged {
    concerns.push(@of_whole_formula(code, formula, assessment.scale))
  }

  (assessment.scale, concerns)
}

fn Rescaling.in_formula(self, formula: Code, finding: Finding) -> Concern {
  match finding {
    :threshold(place, threshold, against, used) => {
      multiply_by = against.multiplier(@factor)
      Concern {
        splice: @splice,
        formula,
        kind: :threshold,
        place: "{place}",
        threshold,
        multiply_by,
        suggested: used.suggest(threshold, multiply_by),
      }
    }
    :mixed_scales(place) => Concern {
      splice: @splice,
      formula,
      kind: :mixed_scales,
      place: "{place}",
    }
  }
}

// Its unit, or a number that it multiplies or divides by, may have assumed the old scale. Only an
// economist can tell.
fn Rescaling.of_whole_formula(self, code: Code, formula: Expression, moved: Scale) -> Concern {
  Concern {
    splice: @splice,
    formula: code,
    kind: :rescaled,
    place: "{formula}",
    multiply_by: moved.multiplier(@factor),
  }
}

// Its label may name the old base or unit. A row that shows a formula has that formula's flag.
fn Rescaling.of_whole_row(self, row: DraftRow) -> Concern {
  Concern {
    splice: @splice,
    draft: row.draft,
    series: row.content.series,
    kind: :rescaled,
    place: row.place(),
    multiply_by: @factor,
  }
}

fn Rescaling.in_alerts(self, row: DraftRow, against: Scale) -> List<Concern> {
  claim @flags_alert(result, row.draft, row.content.alert_above, :above, against)
  claim @flags_alert(result, row.draft, row.content.alert_below, :below, against)
  claim every concern in result {
    concern.formula is none
      and against != scale.unchanged
      and concern.threshold is some(threshold)
      and threshold.top.value() != 0
  }

  alerts = [(Operator.above, row.content.alert_above), (Operator.below, row.content.alert_below)]
  alerts.filter_map(((operator, alert)) => {
    threshold = try alert
    if not against.upsets(threshold) { return none }
    multiply_by = against.multiplier(@factor)
    Concern {
      splice: @splice,
      draft: row.draft,
      series: row.content.series,
      kind: :threshold,
      place: "alert_{operator.name} of {row.place()}",
      threshold,
      multiply_by,
      suggested: Use { operator, position: :right }.suggest(threshold, multiply_by),
    }
  })
}
