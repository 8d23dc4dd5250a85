import ./harness { Hospital }

test "a coordinator keeps the catalog, and anyone can read it" {
  var hospital = Hospital {}
  for entry in ["stock saline", "room ward-7", "equipment pump", "stock salnie"] {
    expect hospital.ask("cora", "CATALOG ADD {entry}") == "OK"
  }

  expect hospital.ask("cora", "CATALOG REMOVE salnie") == "OK"
  expect hospital.ask("cora", "CATALOG REMOVE salnie") == "ERR not_in_catalog"
  expect hospital.ask("cora", "CATALOG ADD room pump") == "ERR exists"
  expect hospital.ask("cora", "CATALOG ADD patient jo") == "ERR bad_arguments"
  expect hospital.ask("ann", "CATALOG ADD room ward-8") == "ERR not_coordinator"
  expect hospital.ask("ann", "CATALOG REMOVE pump") == "ERR not_coordinator"
  expect hospital.ask("ann", "CATALOG") == "OK 3\nequipment pump\nstock saline\nroom ward-7"
}
