// What each series is made of, and which series it depends on.
import graph
import sql { Row }
import server/db { Tx }
import ./code { Code }
import ./expression { Expression, Reference }
import ./number { Number }
import ./series { Kind }
import ./vintages { Vintage }

pub type Definition =
  | original
  | joined(older: Code, successor: Code, factor: Number, relinked: Vintage?)
  | formula(Expression)

pub data Defined { code: Code, definition: Definition }

pub spec fn Definition.reads(self, input: Reference) -> Bool {
  match self {
    :original => false
    :joined(older, successor, _, _) =>
      input.lag == 0 and (input.series == older or input.series == successor)
    :formula(formula) => formula.mentions(input)
  }
}

pub fn Definition.references(self) -> List<Reference> {
  claim every input: Reference { result.has(input) == @reads(input) }

  match self {
    :original => []
    :joined(older, successor, _, _) =>
      [older, successor].map(code => Reference { series: code, lag: 0 })
    :formula(formula) => formula.references()
  }
}

fn Definition.inputs(self) -> List<Code> { @references().map(reference => reference.series) }

pub fn save_inputs(edit tx: Tx, code: Code, definition: Definition) {
  tx.execute("delete from series_input where series = {code}")
  tx.execute("""
    insert into series_input (series, input)
    select distinct {code}, unnest({definition.inputs()}::text[])
    """)
}

data Stored is Row {
  code: Code,
  kind: Kind,
  older: Code?,
  successor: Code?,
  factor: Number?,
  relinked: Vintage?,
  expression: Expression?,
}

fn Stored.definition(self) -> Definition? {
  match @kind {
    :original => Definition.original
    :joined => Definition.joined(try @older, try @successor, try @factor, @relinked)
    :formula => Definition.formula(try @expression)
  }
}

// These series and all that they depend on. Each comes after those that it reads. Only their
// factors depend on the vintage.
pub fn with_inputs(edit tx: Tx, codes: [Code], as_of: Vintage = vintages.latest) -> List<Defined> {
  in_order(edit tx, as_of, tx.all<Code>("""
    with recursive reached (code) as (
      select code from series where code = any({codes})
      union
      select link.input from series_input link join reached on link.series = reached.code)
    select code from reached
    """))
}

// These series and all that depend on them, in the same kind of order.
pub fn with_dependents(edit tx: Tx, codes: [Code]) -> List<Defined> {
  in_order(edit tx, vintages.latest, dependent_codes(edit tx, codes))
}

// The same series, by their codes alone and in no order.
pub fn dependent_codes(edit tx: Tx, codes: [Code]) -> List<Code> {
  tx.all<Code>("""
    with recursive reached (code) as (
      select code from series where code = any({codes})
      union
      select link.series from series_input link join reached on link.input = reached.code)
    select code from reached
    """)
}

// The series that have taken the place of these, after any number of splices.
pub fn current_codes(edit tx: Tx, codes: [Code]) -> List<Code> {
  tx.all<Code>("""
    with recursive reached (code, joined_into) as (
      select code, joined_into from series where code = any({codes})
      union
      select next.code, next.joined_into from series next join reached on next.code = reached.joined_into)
    select code from reached where joined_into is null
    """)
}

// All that now depends on these splices, by every code that it has gone by.
pub fn codes_reached_by(edit tx: Tx, splices: [Code]) -> List<Code> {
  current = current_codes(edit tx, splices)
  with_inputs(edit tx, current).map(each => each.code) + dependent_codes(edit tx, current)
}

fn in_order(edit tx: Tx, as_of: Vintage, codes: [Code]) -> List<Defined> {
  rows = tx.all<Stored>("""
    select code, kind, older, successor, expression,
      coalesce(last.factor, splice.factor) as factor, last.vintage as relinked
    from series left join splice on splice.joined = series.code
      left join lateral (
        select factor, vintage from relink where relink.splice = splice.joined and vintage <= {as_of}
        order by vintage desc limit 1) last on true
    where code = any({codes}) order by code
    """)

  found = Map.of(rows, row => (row.code, row.definition() else panic("it was saved whole")))
  var edges = List<(Code, Code)>()
  for code, definition in found {
    for input in definition.inputs() {
      if found.has(input) { edges.push((code, input)) }
    }
  }

  :sorted(order) = graph.dependency_order(found.keys(), edges) else panic("no cycle is ever saved")
  order.map(code => Defined { code, definition: found[code] })
}
