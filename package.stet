stet 55 sha384:26ddffcae810c9e652173bd82c143449b901fbec22662ef3d37be99e9c436ea6b13803723d2f2c6d0cbd96cded67af8a

// All that this program may access.
limits src/main.stet
  may listen on ($HOST or 127.0.0.1):($PORT or 8080)
  may connect to $DATABASE_URL

  // One file says which rows a statement can reach. Plain SQL can reach any.
  only src/access may use server/tables
  only src/recheck may use src/access.approvals_to_recheck, src/access.events_of_recheck
  nobody may use db.unchecked

  // Every write to the record is serializable, and leaves connections for reads.
  only src/writes may use db.serializable
  only src/writes, src/accounts may use verbs.Verbs.write
  only src/accounts may use db.execute, db.execute_one, db.execute_all, db.must_change
  nobody may use db.transaction, verbs.Verbs.change, verbs.Verbs.change_after, verbs.Verbs.change_then
