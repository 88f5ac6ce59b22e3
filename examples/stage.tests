data Broken {}

test "the budget comes back whether the stage ends, fails or never gets its room"
    with Memory = broker.new(100, 1) {
  with_room(60, () => expect broker.report().budget == 40)
  expect with_room(60, () => fail Broken {}) fails Broken {}
  broker.with_lease(CostTable.fixed(50), _ => {
    expect tasks.limit_waits(1s, () => with_room(60, () => panic("it ran"))) fails :timed_out
  })

  expect broker.report().goal == 100
}
