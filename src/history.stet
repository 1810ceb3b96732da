// A value that changes over time.
import ./loans { Time }
import ./window { Window }

// The value holds from this time until the next entry's.
pub data Entry<T> { from: Time, value: T }

pub type History<T> { pub readonly entries: List<Entry<T>> = [] }

pub fn History.new<T>() -> History<T> { History<T> {} }

// A later value for the same millisecond takes the place of the earlier one.
pub fn History.record<T>(edit self, from: Time, take value: T) {
  require (@entries.last()?.from else 0) <= from

  if @entries.last()?.from == from { _ = @entries.pop() }
  @entries.push(Entry { from, value })
}

// Returns none before the first entry.
pub fn History.value_in<T>(self, edit window: Window) -> read T? {
  from self

  window.latest(@entries, entry => entry.from)?.value
}
