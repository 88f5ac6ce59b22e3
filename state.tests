import sim

type LeaseCall = is_recalled | report | record_spill

// Misuse: a call that makes no sense harms nobody else.

test "using a lease under another broker ends only the caller" with Memory = new(10, 4) {
  call = each(LeaseCall.all)
  sim.allow_panics(1)
  with_lease(CostTable.fixed(10), lease => {
    with Memory = new(10, 4) {
      expect tasks.isolated(() => match call {
        :is_recalled => { _ = lease.is_recalled() }
        :report => { _ = lease.report() }
        :record_spill => lease.pages.record_spill(1)
      }) fails tasks.StopReport { .. }
    }
  })
}

test "the broker turns down a call that its books can't accept, and changes nothing" {
  var state = new(3, 1), other = new(3, 1)
  table = CostTable.fixed(2)
  (running, waiting) = (state.join(table, ""), state.join(table, ""))
  stranger = other.join(table, "")
  expect state.settle(running, 0) == 2
  before = state.report()

  expect state.settle(running, 3) fails :kept_too_many
  expect state.declare(waiting, table) fails :not_started
  expect state.withdraw(waiting) fails :not_started
  expect state.await_cut(waiting) fails :already_waiting
  expect state.await_cut(stranger) fails :wrong_broker
  expect state.settle(stranger, 0) fails :wrong_broker
  expect state.declare(stranger, table) fails :wrong_broker
  expect state.withdraw(stranger) fails :wrong_broker
  expect state.report() == before
}

// A cleanup may run twice.

test "leaving twice, or leaving the wrong broker, removes nobody else" {
  var ours = new(10, 4), theirs = new(10, 4)
  first = ours.join(CostTable.fixed(1), "first")
  _ = ours.join(CostTable.fixed(1), "second")
  _ = theirs.join(CostTable.fixed(1), "stranger")
  for _ in 0..2 { ours.leave(first) }
  theirs.leave(first)
  expect ours.report().jobs.map(job => job.name) == ["second"] and theirs.report().jobs.size == 1
}

test "giving back a room twice gives back no other" {
  var state = new(100)
  first = state.add_room(30)
  _ = state.add_room(30)
  for _ in 0..2 { state.remove_room(first) }
  expect state.report().goal == 70
}
