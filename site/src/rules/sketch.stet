// The presses that a player has penciled, and which of them are still waiting to be made.
import ./office_time { hour, quarter }
import ./room { leeway }
import ./sheet { Press }

const most_presses = 8
const look_ahead = 36 * hour

pub data Penciled { press: Press, is_used: Bool = false }

pub type Standing = waiting | used | missed

// The clock only goes forward in an attempt, so a miss needn't be recorded.
pub fn Penciled.standing(self, now: Int) -> Standing {
  claim (result == :used) == @is_used
  claim (result == :missed) == (not @is_used and now - @press.time > hour / 4)

  if @is_used { return :used }
  if now > @press.time + leeway { :missed } else { :waiting }
}

pub type Sketch { pub readonly items: List<Penciled> }
  claim @items.size <= 8
  // They're in order of time, with one to a moment.
  claim every later in 0..@items.size {
    every earlier in 0..later { @items[earlier].press.time < @items[later].press.time }
  }

pub fn Sketch.new() -> Sketch {
  claim result.items.is_empty()

  Sketch { items: [] }
}

// Pencils a press, or moves the one that's at its moment. Returns false for a ninth.
pub fn Sketch.put(edit self, press: Press) -> Bool {
  claim result == (old @items.size < 8 or any item in old @items { item.press.time == press.time })
  claim if not result { identical(self, old self) }
  claim if result {
    any item in @items { item.press == press }
  }

  claim every item in old @items { item.press.time == press.time or @items.has(item) }
  claim every item in @items { item.press == press or (old @items).has(item) }

  place = @items.find_where(item => item.press.time >= press.time) else @items.size
  if @items.get(place)?.press.time == press.time {
    @items[place].press = press
  } else if @items.size < most_presses {
    @items.insert(place, Penciled { press })
  } else {
    return false
  }

  true
}

pub fn Sketch.rub_out(edit self, time: Int) {
  claim @items == (old @items).filter(item => item.press.time != time)

  @items.retain(item => item.press.time != time)
}

// A real press at this time uses up the earliest waiting one within a quarter hour of it.
pub fn Sketch.use_up(edit self, time: Int) {
  claim @items.size == old @items.size
  claim every index, was in old @items {
    is_earliest = is_due(was, time)
      and every earlier in 0..index { not is_due(old @items[earlier], time) }

    @items[index].press == was.press and @items[index].is_used == (was.is_used or is_earliest)
  }

  due = @items.find_where(item => not item.is_used and (item.press.time - time).abs() <= leeway)
  if due is some(index) { @items[index].is_used = true }
}

spec fn is_due(item: Penciled, time: Int) -> Bool {
  not item.is_used and time - hour / 4 <= item.press.time <= time + hour / 4
}

// For a new attempt at the same desk.
pub fn Sketch.rewind(edit self) {
  claim @items.size == old @items.size
  claim every index, item in @items { item.press == old @items[index].press and not item.is_used }

  @items = @items.map(item => Penciled { press: item.press })
}

pub fn Sketch.waiting(self, now: Int) -> List<Press> {
  @items.filter(item => item.standing(now) == :waiting).map(item => item.press)
}

// The timeline begins at the first quarter hour that isn't past.
pub fn first_moment(now: Int) -> Int {
  claim result.floor_mod(hour / 4) == 0 and now <= result < now + hour / 4

  now.ceil_div(quarter) * quarter
}

pub fn Sketch.last_moment(self, now: Int) -> Int {
  claim result >= first_moment(now) + 36 * hour
  claim every item in @items { item.press.time <= result }
  claim result == first_moment(now) + 36 * hour or @items.last()?.press.time == result

  end = first_moment(now) + look_ahead
  max(end, @items.last()?.press.time else end)
}
