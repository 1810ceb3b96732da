// A value that changes over time.
import ./loans { Time }
import ./window { Window }

// The value holds from this time until the next entry's.
pub data Entry<T> { from: Time, value: T }

pub type History<T> { pub readonly entries: List<Entry<T>> = [] }
  claim every index in 1..@entries.size { @entries[index - 1].from < @entries[index].from }

pub spec fn History.at<T: Copy>(self, now: Int) -> T? {
  @entries.last_where(entry => entry.from <= now)?.value
}

pub fn History.new<T>() -> History<T> { History<T> {} }

// A later value for the same millisecond takes the place of the earlier one.
pub fn History.record<T>(edit self, from: Time, take value: T) {
  require (@entries.last()?.from else 0) <= from

  if @entries.last()?.from == from { _ = @entries.pop() }
  @entries.push(Entry { from, value })
}

// Returns none before the first entry.
pub fn History.value_in<T: Copy>(self, edit window: Window) -> read T? {
  from self
  claim window.is_start_of(old window)
  claim every now in window.from..window.to { identical(result, @at(now)) }

  window.latest(@entries, entry => entry.from)?.value
}
