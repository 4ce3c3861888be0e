// The administrator's routes for people.
import codec
import error
import json { Json }
import server/auth
import server/http { Request, Response, Staff }
import server/verbs { Verbs }
import /src/access
import /src/model/names { Name }
import /src/model/person { Person, Role }
import /src/model/record { PersonAdded }
import /src/state { database }

pub fn add_routes(edit router: http.Router<Text>) { router.write("POST /people", add_person) }

data NewPerson is Json { name: Name, role: Role }

fn add_person(caller: Staff<Text>, request: Request, new: NewPerson) -> Response {
  database.write(request, caller, (state, tx) => {
    access.check_administrator(tx)
    if new.name == access.administrator_name or state.people.has(new.name) {
      fail error.conflict("that name is taken", code: "name_taken")
    }

    token = auth.new_token()
    state.people.insert(new.name, Person { role: new.role, token_hash: codec.hex(token.hash) })
    _ = state.write_down(tx, :person_added(PersonAdded { person: new.name, role: new.role }))
    http.json(201, json.encode(new)).with_token("token", token)
  })
}
