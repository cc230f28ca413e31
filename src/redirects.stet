// Points the formulas and drafts that read either side of a splice at the joined series.
import json { Json }
import sql { Row }
import server/db { Tx }
import ./code { Code }
import ./definitions
import ./expression { Expression }
import ./formulas

pub data Redirects { formulas: List<FormulaRedirect>, draft_rows: List<RowRedirect> }
pub Redirects is Json

pub data FormulaRedirect { formula: Code, before: Expression, after: Expression }
pub data RowRedirect { draft: Int, row: Int, before: Code }
RowRedirect is Row

pub fn apply(edit tx: Tx, older: Code, successor: Code, joined: Code) -> Redirects {
  var redirected = List<FormulaRedirect>()
  for formula in definitions.with_dependents(edit tx, [older, successor]) {
    :formula(before) = formula.definition else continue
    after = before.redirected(older, successor, joined)
    if after == before { continue }
    formulas.save_expression(edit tx, formula.code, after)
    redirected.push(FormulaRedirect { formula: formula.code, before, after })
  }

  draft_rows = tx.all<RowRedirect>("""
    select draft, position as row, series as before from draft_row
    where series in ({older}, {successor}) order by draft, position
    """)
  tx.execute("update draft_row set series = {joined} where series in ({older}, {successor})")

  Redirects { formulas: redirected, draft_rows }
}
