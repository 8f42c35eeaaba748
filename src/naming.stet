// Orders show only names, so each account needs a name of its own.
import error
import unicode
import server/store
import ./state { State, UserName }

// Two names are the same if they have the same key, which ignores capitals and extra spaces.
pub fn key(name: Str) -> Text { unicode.name_key(unicode.words(name).join(" ")) }

pub data NameIndexes { name: store.Index<Text> }

pub NameIndexes is store.Indexes<Text, UserName> {
  // This can't be `add_unique`, since accounts that an older release saved may share a name.
  fn add_keys(edit self, _user_id: Text, name: UserName) { @name.add(key(name)) }
}

fn is_free(db: State, name: Str) -> Bool { db.names.count_by(it => it.name, key(name)) == 0 }

// Gives an account a name that's free, or lets it keep the one that it has.
pub fn give(edit db: State, user_id: Str, name: UserName) {
  is_own = db.names.get(user_id) is some(own) and key(own) == key(name)
  if not is_own and not is_free(db, name) {
    refusal = error.bad_request("Someone else has that name. Add an initial or a last name.")
    fail error.with_field(refusal, "name")
  }

  db.names.put(user_id, name)
}

// Returns the first of "Manager", "Manager 2", "Manager 3" and so on that nobody has.
pub fn for_new_manager(db: State) -> UserName {
  var name: UserName = "Manager", number = 1
  while not is_free(db, name) {
    number += 1
    name = "Manager {number}"
  }

  name
}
