// What a splice has to flag, for the claims in impact.stet.
part of impact

// Each series is listed once, and no formula reads itself or one that comes after it.
spec fn Rescaling.can_follow(self, dependents: [Defined]) -> Bool {
  @factor.is_positive()
    and dependents.all_distinct(each => each.code)
    and every at, each in dependents {
      if each.definition is :formula(formula) {
        each.code != @origin and every later in dependents[at..] {
          every input: Reference {
            if formula.mentions(input) { input.series != later.code }
          }
        }
      }
    }
}

spec fn Rescaling.has_followed(
  self,
  each: Defined,
  scales: Map<Code, Scale>,
  impact: Impact,
) -> Bool {
  :formula(formula) = each.definition else return each.code == @origin or not scales.has(each.code)
  (scales.get(each.code) else scale.unchanged) == scale.scale_of(formula, scales)
    and @flags_formula(impact.concerns, each.code, formula, scales)
}

// Nothing moves but the origin and what depends on it.
spec fn Rescaling.moves_only(self, dependents: [Defined], scales: Map<Code, Scale>) -> Bool {
  every code: Code {
    if scales.has(code) {
      code == @origin or any each in dependents { each.code == code }
    }
  }
}

// The formula is flagged if its own scale moves, and so is each clash of scales in it.
spec fn Rescaling.flags_formula(
  self,
  concerns: [Concern],
  code: Code,
  formula: Expression,
  scales: Map<Code, Scale>,
) -> Bool {
  own = scale.scale_of(formula, scales)
  (own == scale.unchanged or any concern in concerns {
    concern.formula == code and concern.kind == :rescaled and @has_multiple(concern, own)
  })
    and every place: Expression {
      if formula.contains(place) and scale.is_clash(place, scales) {
        any concern in concerns { concern.formula == code and @reports(concern, place, scales) }
      }
    }
}

spec fn Rescaling.reports(
  self,
  concern: Concern,
  clash: Expression,
  scales: Map<Code, Scale>,
) -> Bool {
  threshold = scale.threshold_at(clash) else return concern.kind == :mixed_scales
  concern.kind == :threshold
    and fractions.agree(number.fraction_of(concern.threshold), threshold)
    and @has_multiple(concern, scale.scale_against(clash, scales))
    and scale.use_at(clash) is some(used)
    and suggests_safely(concern, used)
}

spec fn suggests_safely(concern: Concern, used: Use) -> Bool {
  concern.threshold is some(threshold)
    and used.is_safe(threshold, concern.multiply_by, concern.suggested)
}

spec fn Rescaling.has_multiple(self, concern: Concern, moved: Scale) -> Bool {
  fractions.agree(number.fraction_of(concern.multiply_by), moved.multiple(@factor.fraction()))
}

// Whether it's about this formula, and for a reason.
spec fn is_due(concern: Concern, each: Defined, scales: Map<Code, Scale>) -> Bool {
  each.definition is :formula(formula)
    and concern.formula == each.code
    and if concern.kind == :rescaled {
      scale.scale_of(formula, scales) != scale.unchanged
    } else {
      any place: Expression { formula.contains(place) and scale.is_clash(place, scales) }
    }
}

// These concerns are about just the formulas that are in both lists.
spec fn flags_both_sides(concerns: [Concern], on_older: [Defined], on_successor: [Code]) -> Bool {
  every each in on_older {
    if each.definition is :formula(_) and on_successor.has(each.code) {
      any concern in concerns { concern.formula == each.code }
    }
  }
    and every concern in concerns {
      concern.kind == :both_sides and any each in on_older {
        concern.formula == each.code
          and each.definition is :formula(_)
          and on_successor.has(each.code)
      }
    }
}

// The row is flagged if it shows the origin. So is each of its alerts, unless that's zero or
// the row's series keeps its scale.
spec fn Rescaling.flags_row(
  self,
  concerns: [Concern],
  row: DraftRow,
  scales: Map<Code, Scale>,
) -> Bool {
  against = scales.get(row.content.series) else scale.unchanged
  (row.content.series != @origin or any concern in concerns {
    concern.draft == row.draft and concern.kind == :rescaled and concern.multiply_by == @factor
  })
    and @flags_alert(concerns, row.draft, row.content.alert_above, :above, against)
    and @flags_alert(concerns, row.draft, row.content.alert_below, :below, against)
}

spec fn Rescaling.flags_alert(
  self,
  concerns: [Concern],
  draft: Int,
  alert: Number?,
  operator: Operator,
  against: Scale,
) -> Bool {
  threshold = alert else return true
  threshold.top.value() == 0
    or against == scale.unchanged
    or not @factor.is_positive()
    or any concern in concerns {
      concern.draft == draft
        and concern.kind == :threshold
        and concern.threshold == threshold
        and @has_multiple(concern, against)
        and suggests_safely(concern, Use { operator, position: :right })
    }
}
