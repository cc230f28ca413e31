import json
import keys
import server/scenarios { Reply, TestClient }
import ./examples { number }
import ./expression { Expression, Operator }
import ./scenes { add_series, define, draft, refusal, row_of, splice, test_keys, with_economist }

with scenarios, Keys, keys.KeyChecks = test_keys()

// Their factor is 0.8.
fn add_prices(client: TestClient) {
  add_series(client, "cpi_old", "2019=121 2020=125")
  add_series(client, "cpi_new", "2020=100 2021=104")
}

fn publish(client: TestClient, id: Int) -> Reply { client.post("/drafts/{id}/publish", "") }

test "a formula that converts units is held back once its series is in other units" {
  with_economist(ann => {
    add_series(ann, "persons", "2019=121000 2020=125000")
    add_series(ann, "thousands", "2020=125 2021=130")
    define(ann, "visitors", "persons / 1000")
    id = draft(ann, [row_of("visitors")])

    done = splice(ann, "persons", "thousands", "arrivals")
    expect done.text_at("splice.factor") == "0.001"
    expect publish(ann, id).status() == 409
  })
}

test "a formula that rebases an index is held back once the index has another base" {
  with_economist(ann => {
    add_prices(ann)
    define(ann, "rebased", "cpi_old / 125 * 100")
    id = draft(ann, [row_of("rebased")])

    _ = splice(ann, "cpi_old", "cpi_new", "cpi")
    expect publish(ann, id).status() == 409
  })
}

// ## Generated formulas

// `previous` is the formula before this one, so a change of scale can pass down a chain.
type Input = older | lagged_older | successor | wages | previous
type Operand = input(Input) | zero | hundred
data Step { operator: Operator, input: Input, operand: Operand, is_input_first: Bool }
type Steps = List<Step> where 1 <= it.size <= 6

fn Input.written(self, previous: Str) -> Text {
  match self {
    :lagged_older => "lag(older, 1)"
    :previous => previous
    else => @name
  }
}

fn Step.expression(self, previous: Str) -> Expression {
  input = expression.parse(@input.written(previous))
  operand = expression.parse(match @operand {
    :input(other) => other.written(previous)
    :zero => "0"
    :hundred => "100"
  })

  (left, right) = if @is_input_first { (input, operand) } else { (operand, input) }
  :binary(@operator, left, right)
}

// A formula, and a draft that shows just that, as they were before the splice.
data Shown { code: Text, expression: Text, draft: Int, values: List<Number> }

// The successor is 0.8 of the old series in every period, so a splice changes nothing but the
// scale.
fn add_formulas(client: TestClient, steps: Steps) -> List<Shown> {
  add_series(client, "older", "2019=110 2020=120 2021=150")
  add_series(client, "successor", "2019=88 2020=96 2021=120")
  add_series(client, "wages", "2019=90 2020=115 2021=500")

  var added = List<Shown>()
  for at, step in steps {
    (code, written) = ("f{at}", "{step.expression(added.last()?.code else "older")}")
    define(client, code, written)
    id = draft(client, [row_of(code)])
    added.push(Shown { code, expression: written, draft: id, values: values_in(client, id) })
  }

  added
}

fn values_in(client: TestClient, id: Int) -> List<Number> {
  table = json.parse(client.get("/drafts/{id}/table").body)
  table.at("rows").item(0).at("values").items().map(value => number(value.at("exact").text()))
}

// This is the harm, whichever flags there are and however they're found.
test "no formula's figures are changed by a splice and then published unreviewed" (steps: Steps) {
  with_economist(ann => {
    formulas = add_formulas(ann, steps)
    expect splice(ann, "older", "successor", "joined").status() == 201
    for formula in formulas {
      reply = publish(ann, formula.draft)
      if reply.status() == 201 {
        expect values_in(ann, formula.draft) == formula.values
      } else {
        expect refusal(reply) == "409 open_flags"
      }
    }
  })
}
