// Plain values and ready-made rooms, with no page. Times are small numbers, for easy sums.
import json { Json }
import ../forecast { SessionMinutes, Waiter }
import ../room { Request, Room }
import ../schedule { Booking, Computer, Equipment, Minute, Schedule, Visitor }

pub const nothing = Equipment {}
pub const scanner = Equipment { scanner: true }
pub const desk = Equipment { adjustable_desk: true }

pub const plain_pc = Computer {}
pub const scanner_pc = Computer { equipment: scanner }
pub const desk_pc = Computer { equipment: desk }

pub fn visitor(id: Int, needs: Equipment = Equipment {}) -> Visitor {
  Visitor { id, name: "Visitor {id}", needs }
}

pub fn session(id: Int, computer: Size, end: Minute, needs: Equipment = Equipment {}) -> Booking {
  Booking { visitor: visitor(id, needs: needs), kind: :walk_in, computer, start: 0, end }
}

pub fn reservation(id: Int, computer: Size, start: Minute, end: Minute) -> Booking {
  Booking { visitor: visitor(id), kind: :reservation, computer, start, end }
}

pub fn waiter(id: Int, minutes: SessionMinutes = 30, needs: Equipment = Equipment {}) -> Waiter {
  Waiter { visitor: visitor(id, needs: needs), minutes, joined: 0 }
}

// A Room's fields can only be set by reading it, as the page does with what it has saved.
data SavedRoom is Json {
  schedule: Schedule,
  limit: Int,
  now: Int,
  line: List<Waiter>,
  requests: List<Request>,
  next_id: Int,
}

// It's 8:00, the limit is 30, and visitors 1 to 7 are at PCs 1 to 7. All four requests together
// keep the limit, but those of 3 and 2 alone would put the last in line off by 45 minutes.
pub fn tangled_room() -> Room {
  equipment = [nothing, scanner, nothing, nothing, desk, nothing, nothing]
  ends = [17, 12, 4, 29, 39, 25, 17]
  bookings = List.filled_by(7, pc => session(pc + 1, pc, 480 + ends[pc], needs: equipment[pc]))
  line = [
    waiter(8, minutes: 15),
    Waiter { ..waiter(9, minutes: 10), delay: 3 },
    Waiter { ..waiter(10, minutes: 30), delay: 12 },
    waiter(11, minutes: 45),
    Waiter { ..waiter(12, minutes: 10), delay: 12 },
    waiter(13, minutes: 15, needs: scanner),
  ]
  requests = [(5, 30), (7, 30), (3, 10), (2, 10)].map(((id, minutes)) => {
    Request { visitor: bookings[id - 1].visitor, minutes, reason: "" }
  })

  schedule = Schedule(equipment.map(it => Computer { equipment: it }), 570, bookings)
  json.decode<Room>(json.encode(SavedRoom {
    schedule,
    limit: 30,
    now: 480,
    line,
    requests,
    next_id: 14,
  }))
}

// It's 8:00. Ann (1) and Bo (2) both finish at 8:20 and want 10 minutes more, and Cy is waiting for
// either computer. So each request is harmless until the other is granted.
pub fn both_asking() -> Room {
  var room = Room([plain_pc, plain_pc], 600, 10, 480)
  room.book("Ann", Equipment {}, 0, 480, 500)
  room.book("Bo", Equipment {}, 1, 480, 500)
  room.join_line("Cy", Equipment {}, 30)
  room.ask(1, 10, "")
  room.ask(2, 10, "")
  room
}
