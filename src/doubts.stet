// Flags a stated factor that the two series' figures don't bear out. It never moves a factor.
import server/db { Tx }
import ./code { Code }
import ./flags { Concern }
import ./fractions { Fraction }
import ./link { Overlap }
import ./number { Number }
import ./overlaps
import ./splice_records { Splice }
import ./vintages

// Checks a splice that has just been made or relinked, if its factor was stated. That isn't
// checked again when figures change.
pub fn check(edit tx: Tx, splice: Splice) {
  // It judges the latest totals of all the periods that were found to be shared, and raises what it
  // finds.
  claim if succeeds and splice.overlap is none {
    any overlaps.shared_periods(_, asked) returned shared {
      asked == splice
        and (shared.is_empty() or any overlaps.totals_at(_, of, periods, as_of) returned now {
          of == splice
            and periods == shared
            and as_of == vintages.latest
            and any doubt(code, factor, sums) returned found {
              code == splice.code
                and factor == splice.factor
                and sums == now?.sums
                and if found is some(concern) {
                  any flags.raise_on_factor(_, raised) returned _ { raised == concern }
                } else {
                  flags.raise_on_factor never called
                }
            }
        })
    }
  }

  if splice.overlap is not none { return }

  shared = overlaps.shared_periods(edit tx, splice)
  if shared.is_empty() { return }
  sums = overlaps.totals_at(edit tx, splice, shared, vintages.latest)?.sums
  concern = doubt(splice.code, splice.factor, sums) else return
  _ = flags.raise_on_factor(edit tx, concern)
}

// Whether the successor's total is within a tenth of what the factor makes of the old one.
spec fn is_borne_out(factor: Fraction, sums: Overlap) -> Bool {
  sums.successor_total.fraction().is_within_a_tenth_of(sums.old_total.fraction().times(factor))
}

// `sums` is none if they're too large to work out.
fn doubt(splice: Code, stated: Number, sums: Overlap?) -> Concern? {
  require stated.is_positive()

  // It's flagged unless the totals are known to give no factor, or to bear this one out.
  claim (result is none)
    == (sums is some(known) and (not known.has_factor() or is_borne_out(stated.fraction(), known)))
  claim if result is some(concern) {
    concern.splice == splice and concern.kind == :doubtful_factor
  }

  // The multiple takes the stated factor to the one that the totals give, if they're known.
  claim if result is some(concern) {
    match concern.multiply_by {
      some(multiple) =>
        sums is some(known) and known.gives(stated.fraction().times(multiple.fraction()))
      none => sums is none
    }
  }

  known = sums else return flags.on_factor(splice, :doubtful_factor)
  due = try known.factor()
  multiple = due.over(stated) else panic("a factor is positive")
  tenths = multiple.times(Number(10))
  proof {
    converted = known.old_total.fraction().times(stated.fraction())
    link.gives_one_factor(known, due.fraction(), stated.fraction().times(multiple.fraction()))
    fractions.near_in_tenths(
      known.successor_total.fraction(),
      converted,
      multiple.fraction(),
      tenths.fraction(),
    )
  }

  if tenths.compare(Number(9)) >= 0 and tenths.compare(Number(11)) <= 0 { return none }
  flags.on_factor(splice, :doubtful_factor, multiple)
}
