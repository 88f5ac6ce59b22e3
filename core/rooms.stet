// The budget that was last asked for, and the part of it that's set aside for stages.
import ./serials { serial_after }

data Room { stage: Int, pages: Size }

// A stage's room and the other stages' add up to more than the budget. They leave `left` pages.
pub data NoRoom { pages: Size, left: Size }

NoRoom is Shown {
  fn text(self) -> Text {
    "a stage needs room for {@pages} pages, and the budget has {@left} left"
  }
}

// There's a room for each stage that's waiting or running. After a cut they may be over the budget.
pub type Rooms { pub readonly requested_budget: Size, rooms: List<Room> = [], next_stage: Int = 0 }
  claim @rooms.sum(room => room.pages) <= Size.largest()
  claim every stage: Int { stage < @next_stage or @room_of(stage) == 0 }
  claim every method except [set_budget] { @requested_budget == old @requested_budget }

// The pages that are set aside for all stages, and for one.
pub spec fn Rooms.total(self) -> Int { @rooms.sum(room => room.pages) }

pub spec fn Rooms.room_of(self, stage: Int) -> Int {
  @rooms.sum(room => if room.stage == stage { room.pages } else { 0 })
}

pub fn Rooms.new(budget: Size) -> Rooms {
  claim result.requested_budget == budget and result.total() == 0

  Rooms { requested_budget: budget }
}

// Returns what's left for jobs.
pub fn Rooms.goal(self) -> Size {
  claim result == max(@requested_budget - @total(), 0)

  max(@left(), 0)
}

pub fn Rooms.set_budget(edit self, budget: Size) {
  claim @requested_budget == budget and @total() == (old self).total()
  claim every stage: Int { @room_of(stage) == (old self).room_of(stage) }

  @requested_budget = budget
}

// Sets aside room for a new stage, and returns its number.
pub fn Rooms.add(edit self, pages: Size) -> Int fails NoRoom {
  claim fails == ((old self).total() + pages > @requested_budget)
  claim if succeeds { @total() == (old self).total() + pages } else { identical(self, old self) }
  claim if succeeds {
    (old self).room_of(result) == 0 and every stage: Int {
      @room_of(stage) == if stage == result { pages } else { (old self).room_of(stage) }
    }
  }

  if pages > @left() { fail NoRoom { pages, left: @goal() } }
  stage = @next_stage
  @next_stage = serial_after(stage)
  @rooms.push(Room { stage, pages })
  stage
}

// It's safe to repeat.
pub fn Rooms.remove(edit self, stage: Int) {
  claim @total() == (old self).total() - (old self).room_of(stage)
  claim every other: Int {
    @room_of(other) == if other == stage { 0 } else { (old self).room_of(other) }
  }

  @rooms.retain(room => room.stage != stage)
}

// Adds up this stage's room and every other that's no larger.
pub fn Rooms.total_up_to(self, stage: Int) -> Size {
  own = @rooms.first_where(room => room.stage == stage) else return 0
  @rooms.sum(room => if room.pages <= own.pages { room.pages } else { 0 })
}

fn Rooms.left(self) -> Int { @requested_budget - @rooms.sum(room => room.pages) }
