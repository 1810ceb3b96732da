// Lets a rule be written for one millisecond, and still be applied to a long time at once.
import ./loans { Time }

// Each question is answered as of `from`, and moves `to` back to where its answer would change. So
// whatever follows from the answers is so throughout the window.
pub type Window { pub readonly from: Time, pub readonly to: Time } where from < to

pub fn Window.new(from: Time, to: Time) -> Window {
  require from < to
  claim result.from == from and result.to == to

  Window { from, to }
}

pub spec fn Window.is_start_of(self, whole: Window) -> Bool {
  @from == whole.from and @to <= whole.to
}

pub fn Window.has_reached(edit self, time: Time) -> Bool {
  claim @is_start_of(old self) and every now in @from..@to { result == (time <= now) }

  if time <= @from { return true }
  @to = min(@to, time)
  false
}

// The last item whose time has come. They have to be in order of time.
pub fn Window.latest<T>(edit self, items: [T], time_of: fn(T) -> Time) -> read T? {
  from items

  count = items.partition_point(item => time_of(item) <= @from)
  if items.get(count) is some(next) { _ = @has_reached(time_of(next)) }
  items.get(count - 1)
}
