// The stored data, and the rules that every change to it has to follow.
import error
import server/saved_state { Tx }
import server/store
import ./access
import ./model/person { Person }

pub type State {
  // By name. Nobody is ever removed, so a name always means the same person.
  pub people: store.Table<Text, Person, store.InMemory, PersonIndexes> = store.Table(),
}

pub State is store.Tables

pub const database = saved_state.Database<State>.new()

pub data PersonIndexes { token_hash: store.Index<Text> }

PersonIndexes is store.Indexes<Text, Person> {
  fn add_keys(edit self, _name: Text, person: Person) {
    if person.token_hash is some(hash) { @token_hash.add_unique(hash) }
  }
}

pub State is saved_state.Stored {
  // A token may be revoked while a request that used it is still on its way.
  fn check_caller(self, user: saved_state.AppUser, _now: Moment) {
    hash = user.key_hash else return
    if @people.get(user.id)?.token_hash != hash { fail error.new(401, code: "token_revoked") }
  }

  fn rules(before: State, after: State, edit tx: Tx) {
    State { people } = after

    same_people = people.all_changes(before.people, (_, _, _) => false)
    tx.guard_rule(
      "only the administrator changes people",
      same_people or tx.role == access.administrator_role,
    )
  }
}
