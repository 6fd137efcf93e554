// Compares two forecasts for the same waiting line, to find whose wait would change.
import ./forecast { Waiter }
import ./schedule { Booking, Minute }

// A turn that's put off. `to` is none if the waiter would get no turn today.
pub data Delay { waiter: Waiter, from: Minute, to: Minute? }

pub fn delay_between(waiter: Waiter, before: Booking?, after: Booking?) -> Delay? {
  claim (result is none) == is_no_later(before, after)
  claim if result is some(delay) {
    delay.waiter == waiter and delay.from == before?.start and delay.to == after?.start
  }

  from = try before?.start
  if after is some(turn) and turn.start <= from { return none }
  Delay { waiter, from, to: after?.start }
}

pub fn delays_between(line: [Waiter], before: [Booking?], after: [Booking?]) -> List<Delay> {
  require before.size == line.size and after.size == line.size

  // Everyone whose turn is put off is listed, and nobody else.
  claim every place in 0..line.size {
    if delay_between(line[place], before[place], after[place]) is some(delay) { result.has(delay) }
  }

  claim every delay in result {
    any place in 0..line.size {
      delay_between(line[place], before[place], after[place]) == delay
    }
  }

  var delays = List<Delay>()
  for place, waiter in line {
    if delay_between(waiter, before[place], after[place]) is some(delay) { delays.push(delay) }
  }

  delays
}

// A turn that's brought forward. `from` is none if the waiter had no turn today.
pub data Gain { waiter: Waiter, from: Minute?, to: Minute }

pub fn gains_between(line: [Waiter], before: [Booking?], after: [Booking?]) -> List<Gain> {
  require before.size == line.size and after.size == line.size

  claim names_the_gainers(result, line, before, after)

  // A gain is a delay, seen from the other side.
  delays_between(line, after, before)
    .map(it => Gain { waiter: it.waiter, from: it.to, to: it.from })
}

// Earlier extensions and moves count toward the limit too, and losing a turn is beyond any limit.
pub fn Delay.is_within(self, limit: Int) -> Bool {
  @to is some(to) and @waiter.delay + to - @from <= limit
}

// It's for the same person and times, whatever they were called.
pub fn Delay.is_among(self, shown: [Delay]) -> Bool {
  shown.any(it => it.waiter.visitor.id == @waiter.visitor.id and it.from == @from and it.to == @to)
}

// Someone who loses their turn is counted as waiting until closing.
pub fn Delay.minutes(self, closing: Minute) -> Int { (@to else closing) - @from }

// Someone who had no turn to begin with can't be made to wait longer.
pub spec fn is_no_later(before: Booking?, after: Booking?) -> Bool {
  was = before else return true
  after is some(turn) and turn.start <= was.start
}

// Everyone whose turn is later or lost is there with their old and new times, and nobody else is.
pub spec fn names_the_delayed(
  delays: [Delay],
  line: [Waiter],
  told: [Booking?],
  retold: [Booking?],
) -> Bool {
  told.size == line.size and retold.size == line.size and every delay: Delay {
    delays.has(delay) == any place in 0..line.size {
      not is_no_later(told[place], retold[place])
        and delay.waiter == line[place]
        and delay.from == told[place]?.start
        and delay.to == retold[place]?.start
    }
  }
}

// Everyone whose turn is earlier or new is there with their old and new times, and nobody else is.
pub spec fn names_the_gainers(
  gains: [Gain],
  line: [Waiter],
  told: [Booking?],
  retold: [Booking?],
) -> Bool {
  told.size == line.size and retold.size == line.size and every gain: Gain {
    gains.has(gain) == any place in 0..line.size {
      not is_no_later(retold[place], told[place])
        and gain.waiter == line[place]
        and gain.from == told[place]?.start
        and gain.to == retold[place]?.start
    }
  }
}

// Anyone who sits down later is among `shown`, with those very times.
pub spec fn shows_each_delay(
  shown: [Delay],
  line: [Waiter],
  told: [Booking?],
  retold: [Booking?],
) -> Bool {
  told.size == line.size and retold.size == line.size and every place, waiter in line {
    if told[place] is some(was) {
      (retold[place] is some(turn) and turn.start <= was.start)
        or shown.has(Delay { waiter, from: was.start, to: retold[place]?.start })
    }
  }
}

// The same, where the person is known by their id alone.
pub spec fn shows_each_time(
  shown: [Delay],
  line: [Waiter],
  told: [Booking?],
  retold: [Booking?],
) -> Bool {
  told.size == line.size and retold.size == line.size and every place, waiter in line {
    is_no_later(told[place], retold[place]) or any it in shown {
      it.waiter.visitor.id == waiter.visitor.id
        and it.from == told[place]?.start
        and it.to == retold[place]?.start
    }
  }
}
