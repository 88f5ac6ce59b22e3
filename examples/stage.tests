data Broken {}

test "the budget comes back whether the stage ends, fails or never gets its room"
    with Memory = broker.new(100, 1) {
  with_room(60, () => expect broker.report().budget == 40)
  expect with_room(60, () => fail Broken {}) fails Broken {}
  broker.with_lease(CostTable.fixed(50), _ => {
    expect tasks.limit_waits(1s, () => with_room(60, () => panic("it ran"))) fails :timed_out
  })

  expect broker.report().goal == 100
}

test "a job makes room for its own stage, and the budget comes back however that ends"
    with Memory = broker.new(100, 1) {
  costs =
    CostTable.new(broker.Cost { pages: 10, spill: 1000 }, [broker.Cost { pages: 100, spill: 0 }])
  broker.with_lease(costs, lease => {
    expect with_own_room(
      edit lease,
      60,
      (_, _) => fail Broken {},
      () => panic("it ran"),
    ) fails Broken {}
    with_own_room(edit lease, 60, (_, _) => {}, () => expect broker.report().budget == 40)
    expect with_own_room(
      edit lease,
      91,
      (_, _) => {},
      () => panic("it ran"),
    ) fails broker.WouldDeadlock {}
  })

  expect broker.report().goal == 100
}
