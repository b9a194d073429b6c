test "a plan has what its recipe asks for, even with no time for a visit" {
  made = make(
    Recipe { herd_size: 1, length: 0s, orders: each(0, 3), crashes: 4, cuts: 5 },
    random.new(1),
  )
  expect made.incidents.count(incident => incident.action is :crash(_, _) | :crash_mid_copy(_)) == 4
  expect made.incidents.count(incident => incident.action is :cut(_, _)) == 5
  expect not made.incidents.any(incident => incident.action is :visit(_))
}

test "each lift follows an order for its cow, and the rest of the plan is as it was" (seed: Int) {
  recipe = Recipe { herd_size: 20, length: each(0s, 1500us, 24h), orders: 5, crashes: 4, cuts: 2 }
  without = make(recipe, random.new(seed))
  made = make(Recipe { ..recipe, lifts: 30 }, random.new(seed))
  rest = made.incidents.filter(incident => incident.action is not :lift(_))
  expect Plan { ..made, incidents: rest } == without and made.incidents.size == rest.size + 30
  for incident in made.incidents {
    :lift(cow) = incident.action else continue
    expect incident.at <= made.ends_at
    expect rest.any(
      other => other.action is :divert(hers, _) and hers == cow and other.at <= incident.at
    )
  }
}
