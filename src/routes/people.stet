// The routes for people, their tokens and their qualifications.
import codec
import error
import json { Json }
import server/auth
import server/http { Request, Response, SignedIn, Staff }
import server/saved_state
import server/verbs { Verbs }
import ./paging { PageSize }
import ./record { confirm }
import /src/access
import /src/model/names { Name }
import /src/model/person { Person, Role }
import /src/model/events { AboutPerson, PersonAdded, Qualified }
import /src/state { state_and_time, write }

pub fn add_routes(edit router: http.Router<Text>) {
  router.read("GET /people", list_people)
  router.write("POST /people", add_person)
  router.write("POST /people/:name/token", replace_token)
  router.write("DELETE /people/:name/token", revoke_token)
  router.write("PUT /people/:name/qualification", qualify)
  router.write("DELETE /people/:name/qualification", disqualify)
}

data Wanted is http.Query { from: Text = "", limit: PageSize = 50 }

data PersonView {
  name: Text,
  role: Role,
  has_token: Bool,
  qualified: Bool,
  qualified_until: Moment?,
}

PersonView is Json { writes_null = true }

data People { people: List<PersonView>, next: Text? }
People is Json { writes_null = true }

fn list_people(_: SignedIn<Text>, request: Request, wanted: Wanted) -> People {
  (saved, now) = state_and_time()
  saved_state.read(request, saved, state => {
    page = state.people.all().page(wanted.from, wanted.limit, (name, person) => {
      some(PersonView {
        name,
        role: person.role,
        has_token: person.token_hash is not none,
        qualified: person.is_qualified(now),
        qualified_until: person.qualified_until,
      })
    })

    People { people: page.items, next: page.next }
  })
}

data NewPerson is Json { name: Name, role: Role }

fn add_person(caller: Staff<Text>, request: Request, new: NewPerson) -> Response {
  write(request, caller, (state, tx) => {
    access.check_administrator(tx)
    if new.name == access.administrator_name or state.people.has(new.name) {
      fail error.conflict("that name is taken", code: "name_taken")
    }

    token = auth.new_token()
    state.people.insert(new.name, Person { role: new.role, token_hash: codec.hex(token.hash) })
    confirm(edit state, tx, :person_added(PersonAdded { person: new.name, role: new.role }))
      .with_token("token", token)
  })
}

fn replace_token(caller: Staff<Text>, request: Request, name: Name) -> Response {
  write(request, caller, (state, tx) => {
    access.check_administrator(tx)
    person = error.found(state.people.get(name))
    token = auth.new_token()
    state.people.put(name, Person { ..person, token_hash: codec.hex(token.hash) })
    state.void_signatures_of(name)
    confirm(edit state, tx, :token_replaced(AboutPerson { person: name }))
      .with_token("token", token)
  })
}

// This is for someone who has left, so it ends their qualification too.
fn revoke_token(caller: Staff<Text>, request: Request, name: Name) -> Response {
  write(request, caller, (state, tx) => {
    access.check_administrator(tx)
    person = error.found(state.people.get(name))
    state.people.put(name, Person { ..person, token_hash: none, qualified_until: none })
    state.void_signatures_of(name)
    confirm(edit state, tx, :token_revoked(AboutPerson { person: name }))
  })
}

data Qualification is Json { until: Moment }

fn qualify(caller: Staff<Text>, request: Request, name: Name, given: Qualification) -> Response {
  write(request, caller, (state, tx) => {
    access.check_administrator(tx)
    person = error.found(state.people.get(name))
    if person.role is not :supervisor {
      fail error.conflict("only a supervisor can be qualified to sign", code: "not_a_supervisor")
    }

    state.people.put(name, Person { ..person, qualified_until: given.until })
    confirm(edit state, tx, :qualified(Qualified { person: name, until: given.until }))
  })
}

fn disqualify(caller: Staff<Text>, request: Request, name: Name) -> Response {
  write(request, caller, (state, tx) => {
    access.check_administrator(tx)
    person = error.found(state.people.get(name))
    state.people.put(name, Person { ..person, qualified_until: none })
    confirm(edit state, tx, :disqualified(AboutPerson { person: name }))
  })
}
