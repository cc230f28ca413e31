import keys
import server/scenarios { Reply, TestClient }
import ./scenes { add_series, define, draft, refusal, row_of, splice, test_keys, with_economist }

with scenarios, Keys, keys.KeyChecks = test_keys()

// Their factor is 0.8.
fn add_prices(client: TestClient) {
  add_series(client, "cpi_old", "2019=121 2020=125")
  add_series(client, "cpi_new", "2020=100 2021=104")
}

fn publish(client: TestClient, id: Int) -> Reply { client.post("/drafts/{id}/publish", "") }

test "a formula that converts units is held back once its series is in other units" {
  with_economist(ann => {
    add_series(ann, "persons", "2019=121000 2020=125000")
    add_series(ann, "thousands", "2020=125 2021=130")
    define(ann, "visitors", "persons / 1000")
    id = draft(ann, [row_of("visitors")])

    done = splice(ann, "persons", "thousands", "arrivals")
    expect done.text_at("splice.factor") == "0.001"
    expect publish(ann, id).status() == 409
  })
}

test "a formula that rebases an index is held back once the index has another base" {
  with_economist(ann => {
    add_prices(ann)
    define(ann, "rebased", "cpi_old / 125 * 100")
    id = draft(ann, [row_of("rebased")])

    _ = splice(ann, "cpi_old", "cpi_new", "cpi")
    expect publish(ann, id).status() == 409
  })
}
