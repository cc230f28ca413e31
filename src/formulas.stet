// Series that are worked out from others, by an expression that an economist can edit.
import error
import json { Json }
import scan
import server/db { Tx }
import server/http { Created }
import server/verbs { Verbs }
import ./access { Economist }
import ./code { Code }
import ./definitions
import ./errors
import ./expression { Expression }
import ./period { Frequency }
import ./series { Series, Title }
import ./suggestions

pub fn add_routes(edit router: http.Router<Text>) {
  router.change("POST /formulas", add_formula)
  router.change("PUT /formulas/:code", replace_formula)
}

type Source = Text
  where expression.length(it) <= 2000,
    "must have at most 2000 characters, counting each name as one and no spaces"

data NewFormula is Json { code: Code, title: Title, unit: Title, expression: Source }
data EditedFormula is Json { title: Title, unit: Title, expression: Source }

fn add_formula(_: Economist, edit tx: Tx, new: NewFormula) -> Created<Series> {
  NewFormula { code, title, unit, .. } = new
  parsed = parse(new.expression)
  frequency = frequency_of(edit tx, parsed)
  added = Series { code, title, unit, frequency, kind: :formula, expression: parsed }
  series.insert(edit tx, added)
  definitions.save_inputs(edit tx, code, :formula(parsed))
  Created(added)
}

// Its frequency stays, since other formulas and drafts may rely on that.
fn replace_formula(_: Economist, edit tx: Tx, code: Code, edited: EditedFormula) -> Series {
  formula = error.found(series.find(edit tx, code))
  if formula.kind != :formula { fail error.not_found() }

  EditedFormula { title, unit, .. } = edited
  parsed = parse(edited.expression)
  formula.check_frequency(frequency_of(edit tx, parsed))
  if definitions.with_inputs(edit tx, parsed.inputs()).any(input => input.code == code) {
    fail error.new(422, "the formula would depend on itself", code: "circular_formula")
  }

  tx.execute("update series set title = {title}, unit = {unit} where code = {code}")
  save_expression(edit tx, code, parsed)
  suggestions.withdraw_behind_relinks(edit tx)
  Series { ..formula, title, unit, expression: parsed }
}

pub fn save_expression(edit tx: Tx, code: Code, new: Expression) {
  tx.must_change("update series set expression = {new} where code = {code}")
  definitions.save_inputs(edit tx, code, :formula(new))
}

fn parse(source: Str) -> Expression {
  expression.parse(source) catch scan.ParseError(e) {
    fail errors.explained(400, "bad_formula", `{problem}, at character {position}`, [
      ("problem", e.message),
      ("position", "{e.offset + 1}"),
    ])
  }
}

// Fails unless every series that it reads is current, and they all have one frequency.
fn frequency_of(edit tx: Tx, parsed: Expression) -> Frequency {
  inputs = parsed.inputs().map(code => series.current(edit tx, code))
  first = inputs.first()
    else fail error.bad_request("a formula has to read a series", code: "bad_formula")
  for input in inputs { input.check_frequency(first.frequency) }
  first.frequency
}
