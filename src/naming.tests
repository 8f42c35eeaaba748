// No scene can make two accounts share a name, but an older release could.
test "accounts that already share a name may keep it, and it's free once neither has it" {
  var db = State {}
  for id in ["first", "second"] { db.names.put(id, "Manager") }
  expect give(edit db, "second", "Manager") succeeds
  expect for_new_manager(db) == "Manager 2"

  give(edit db, "second", "Max")
  expect give(edit db, "second", "Manager") fails _
  db.names.remove("first")
  expect give(edit db, "second", "Manager") succeeds
}
