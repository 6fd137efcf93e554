// Compares two forecasts for the same waiting line, to find whose wait would change, and checks
// that the librarian was shown each delay.
import ./forecast { Waiter }
import ./schedule { Booking, Minute, Visitor }

// A turn that's put off. `to` is none if the waiter would get no turn today.
pub data Delay { waiter: Waiter, from: Minute, to: Minute? }

pub fn delay_between(waiter: Waiter, before: Booking?, after: Booking?) -> Delay? {
  claim (result is none) == is_no_later(before, after)
  claim if result is some(delay) {
    delay.waiter == waiter and delay.from == before?.start and delay.to == after?.start
  }

  from = try before?.start
  if after is some(turn) and turn.start <= from { return none }
  Delay { waiter, from, to: after?.start }
}

pub fn delays_between(line: [Waiter], before: [Booking?], after: [Booking?]) -> List<Delay> {
  require before.size == line.size and after.size == line.size

  // Everyone whose turn is put off is listed, and nobody else.
  claim every place in 0..line.size {
    if delay_between(line[place], before[place], after[place]) is some(delay) { result.has(delay) }
  }

  claim every delay in result {
    any place in 0..line.size {
      delay_between(line[place], before[place], after[place]) == delay
    }
  }

  var delays = List<Delay>()
  for place, waiter in line {
    if delay_between(waiter, before[place], after[place]) is some(delay) { delays.push(delay) }
  }

  delays
}

// A turn that's brought forward. `from` is none if the waiter had no turn today.
pub data Gain { waiter: Waiter, from: Minute?, to: Minute }

pub fn gains_between(line: [Waiter], before: [Booking?], after: [Booking?]) -> List<Gain> {
  require before.size == line.size and after.size == line.size

  claim names_the_gainers(result, line, before, after)

  // A gain is a delay, seen from the other side.
  delays_between(line, after, before)
    .map(it => Gain { waiter: it.waiter, from: it.to, to: it.from })
}

// Earlier extensions and moves count toward the limit too, and losing a turn is beyond any limit.
pub fn Delay.is_within(self, limit: Int) -> Bool {
  @to is some(to) and @waiter.delay + to - @from <= limit
}

// Someone who loses their turn is counted as waiting until closing.
pub fn Delay.minutes(self, closing: Minute) -> Int { (@to else closing) - @from }

// Someone who had no turn to begin with can't be made to wait longer.
pub spec fn is_no_later(before: Booking?, after: Booking?) -> Bool {
  was = before else return true
  after is some(turn) and turn.start <= was.start
}

// Everyone whose turn is later or lost is there with their old and new times, and nobody else is.
pub spec fn names_the_delayed(
  delays: [Delay],
  line: [Waiter],
  told: [Booking?],
  retold: [Booking?],
) -> Bool {
  told.size == line.size and retold.size == line.size and every delay: Delay {
    delays.has(delay) == any place in 0..line.size {
      not is_no_later(told[place], retold[place])
        and delay.waiter == line[place]
        and delay.from == told[place]?.start
        and delay.to == retold[place]?.start
    }
  }
}

// Everyone whose turn is earlier or new is there with their old and new times, and nobody else is.
pub spec fn names_the_gainers(
  gains: [Gain],
  line: [Waiter],
  told: [Booking?],
  retold: [Booking?],
) -> Bool {
  told.size == line.size and retold.size == line.size and every gain: Gain {
    gains.has(gain) == any place in 0..line.size {
      not is_no_later(retold[place], told[place])
        and gain.waiter == line[place]
        and gain.from == told[place]?.start
        and gain.to == retold[place]?.start
    }
  }
}

// How a delay is matched with one that was shown. Either way, both of its times have to be the
// same. A command that adds to counts of delay needs the `whole_waiter`, since what the page said
// of the limit rested on their count. Any other can go `by_id`, and then a new name doesn't get it
// refused.
pub type Matching = whole_waiter | by_id

// A command would do something to this person that the librarian wasn't shown.
pub data Unshown { visitor: Visitor }

// Every command that carries `shown` goes through this. It names the first who's been left out.
pub fn check_shown(delays: [Delay], shown: [Delay], matching: Matching) fails Unshown {
  claim succeeds == every delay in delays {
    match matching {
      :whole_waiter => shown.has(delay)
      :by_id => any it in shown {
        it.waiter.visitor.id == delay.waiter.visitor.id
          and it.from == delay.from
          and it.to == delay.to
      }
    }
  }

  for delay in delays {
    if not shown.any(it => it.matches(delay, matching)) {
      fail Unshown { visitor: delay.waiter.visitor }
    }
  }
}

fn Delay.matches(self, other: Delay, matching: Matching) -> Bool {
  @from == other.from and @to == other.to and match matching {
    :whole_waiter => @waiter == other.waiter
    :by_id => @waiter.visitor.id == other.waiter.visitor.id
  }
}

// Anyone who sits down later is among `shown`, with those very times.
pub spec fn shows_each_delay(
  shown: [Delay],
  matching: Matching,
  line: [Waiter],
  told: [Booking?],
  retold: [Booking?],
) -> Bool {
  told.size == line.size and retold.size == line.size and every place, waiter in line {
    is_no_later(told[place], retold[place]) or any it in shown {
      it.waiter.visitor.id == waiter.visitor.id
        and (matching == :by_id or it.waiter == waiter)
        and it.from == told[place]?.start
        and it.to == retold[place]?.start
    }
  }
}
