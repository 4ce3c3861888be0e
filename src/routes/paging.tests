import server/scenarios
import /src/scenes { both, with_ready }

with scenarios

test "a page's `next` leads to the rest of the list" {
  with_ready(:watched, both, crew => {
    first = crew.oli.get("/people?limit=2")
    expect first.int_at("people.size") == 2
    expect first.text_at("people.0.name") == "oli" and first.text_at("people.1.name") == "sam"

    rest = crew.oli.get("/people?limit=2&from={first.text_at("next")}")
    expect rest.int_at("people.size") == 1 and rest.text_at("people.0.name") == "sue"
    expect rest.json_at("next") == "null"
  })
}

test "a page's limit is 1 to 200 rows, in every list" {
  with_ready(:watched, both, crew => {
    for list in ["/people", "/faults", "/record"] {
      for (limit, status) in [(200, 200), (0, 400), (201, 400)] {
        expect crew.oli.get("{list}?limit={limit}").status() == status
      }
    }
  })
}
