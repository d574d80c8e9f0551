// These tests break each rule in `State.rules` on purpose. The mutations never do, so nothing else
// would notice if a rule were weakened or removed.

const rice = Product { name: "Rice", price: 4_000 }

fn sample_state() -> State {
  var sample = State {}
  sample.products.insert("rice", rice)
  sample
}

// Returns the name of the rule that this edit of the sample breaks, if any.
fn broken_by(user_id: Str, role: Role, make_edit: fn(edit State)) -> Text? {
  before = sample_state()
  var after = copy before, tx = saved_state.fake_tx(user_id, Moment.epoch(), role.rank())
  make_edit(edit after)
  saved_state.run_rules(before, after, edit tx)
  tx.broken_rule.map(rule => "{rule.text()}")
}

test "only the manager can set someone else's name" {
  rule = "only the manager can set someone else's name"
  expect broken_by("ada", :customer, db => db.names.put("ada", "Ada")) is none
  expect broken_by("bo", each(:customer, :rider), db => db.names.put("ada", "Ada")) == rule
  expect broken_by("mo", :manager, db => db.names.put("ada", "Ada")) is none
}

test "only the manager changes the products" {
  rule = "only the manager changes the products"
  cheap = Product { ..rice, price: 1 }
  expect broken_by("mo", :manager, db => db.products.put("rice", cheap)) is none
  expect broken_by("bo", each(:customer, :rider), db => db.products.put("rice", cheap)) == rule
  expect broken_by("bo", :customer, db => db.products.remove("rice")) == rule
}

test "only the manager changes the ladder" {
  generous = Ladder { limits: [900_000, 1_000_000] }
  expect broken_by("mo", :manager, db => db.ladder = generous) is none
  expect broken_by("bo", each(:customer, :rider), db => db.ladder = generous)
    == "only the manager changes the ladder"
}
