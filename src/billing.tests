import ./samples { foil_kit, folders_with, plain_kit, planned }

fn block() -> MadeSetup {
  MadeSetup { key: "block", name: "Stamping block", cents: 7500 }
}

fn Bill.amounts(self) -> (Int, Int, Int) { (@total_cents, @owed_cents, @difference_cents) }

test "an order owes its total, and all of that is its difference" {
  expect bill(planned(foil_kit), [], 0).amounts() == (76_500, 76_500, 76_500)
}

test "a made setup is charged in its portions, or else as unused" {
  needed = bill(planned(foil_kit), [block()], 69_500)
  expect needed.unused_setups.is_empty() and needed.amounts() == (76_500, 76_500, 7000)

  unused = bill(planned(plain_kit), [block()], 76_500)
  expect unused.unused_setups == [block()] and unused.amounts() == (62_000, 69_500, -7000)
  expect bill([], [block()], 76_500).amounts() == (0, 7500, -69_000)
}

test "a made setup that's needed isn't also unused, even if it's now free" {
  free = bill(planned(foil_kit, folders_with("7500", "0")), [block()], 76_500)
  expect free.unused_setups.is_empty() and free.owed_cents == 69_000
}

test "an operation that has taken a made setup's key doesn't pay for it" {
  renamed = samples.folders_json.replace(`"block"`, `"plate"`).replace(`"print"`, `"block"`)
  lines = planned(plain_kit, json.decode_strict<offer.Offer>(renamed))
  expect bill(lines, [block()], 76_500).unused_setups == [block()]
}
