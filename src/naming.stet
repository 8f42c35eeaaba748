// Orders show only names, so each account needs a name of its own.
import unicode
import server/store
import ./state { UserName }

// Two names are the same if they have the same key, which ignores capitals and extra spaces.
pub fn key(name: Str) -> Text { unicode.name_key(unicode.words(name).join(" ")) }

pub data NameIndexes { name: store.Index<Text> }

pub NameIndexes is store.Indexes<Text, UserName> {
  // This can't be `add_unique`, since accounts that an older release saved may share a name.
  fn add_keys(edit self, _user_id: Text, name: UserName) { @name.add(key(name)) }
}
