// Short ways to build the values that tests need. Times are small numbers, for easy sums.
import ./forecast { SessionMinutes, Waiter }
import ./schedule { Booking, Computer, Equipment, Minute, Visitor }

pub const scanner = Equipment { scanner: true }
pub const desk = Equipment { adjustable_desk: true }

pub const plain_pc = Computer {}
pub const scanner_pc = Computer { equipment: scanner }
pub const desk_pc = Computer { equipment: desk }

pub fn visitor(id: Int, needs: Equipment = Equipment {}) -> Visitor {
  Visitor { id, name: "Visitor {id}", needs }
}

pub fn session(id: Int, computer: Size, end: Minute, needs: Equipment = Equipment {}) -> Booking {
  Booking { visitor: visitor(id, needs: needs), kind: :walk_in, computer, start: 0, end }
}

pub fn reservation(id: Int, computer: Size, start: Minute, end: Minute) -> Booking {
  Booking { visitor: visitor(id), kind: :reservation, computer, start, end }
}

pub fn waiter(id: Int, minutes: SessionMinutes = 30, needs: Equipment = Equipment {}) -> Waiter {
  Waiter { visitor: visitor(id, needs: needs), minutes, joined: 0 }
}
