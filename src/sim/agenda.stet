// What's going to happen, in order of time. Ties keep the order in which they were added, so a
// seed always gives the same run.

pub data Entry<T> { time: Int, order: Int, item: T }

pub type Agenda<T> { entries: Heap<Entry<T>> = Heap(), added: Int = 0 }
  claim is_heap(@entries.items(), (a, b) => a.is_before(b))

pub spec fn Agenda.pending(self) -> [Entry<T>] { @entries.items() }

pub fn Agenda.new<T>() -> Agenda<T> {
  claim result.pending().size == 0

  Agenda {}
}

pub fn Agenda.add(edit self, time: Int, take item: T) {
  claim every entry in @pending() {
    (entry.time == time and identical(entry.item, item))
      or any earlier in (old self).pending() { identical(earlier, entry) }
  }

  @entries.push(Entry { time, order: @added, item }, (a, b) => a.is_before(b))
  @added += 1
}

// Removes the first entry, if it's before `end`.
pub fn Agenda.next_before(edit self, end: Int) -> Entry<T>? {
  claim if result is some(next) {
    next.time < end and any entry in (old self).pending() { identical(entry, next) }
  }

  // Nothing that's left is due any sooner, so time never has to run backward.
  claim every entry in @pending() {
    entry.time >= (result?.time else end)
      and any earlier in (old self).pending() { identical(earlier, entry) }
  }

  first = try @entries.peek()
  if first.time >= end { return none }
  @entries.pop((a, b) => a.is_before(b))
}

fn Entry.is_before(self, other: Entry<T>) -> Bool { (@time, @order) < (other.time, other.order) }

test "entries come out as a stable sort would leave them" (times: List<u8>, end: u8) {
  var agenda = Agenda.new<Int>(), expected = List<Int>(), found = List<Int>()
  for index, time in times {
    agenda.add(time, index)
    if time < end { expected.push(index) }
  }

  while agenda.next_before(end) is some(entry) { found.push(entry.item) }
  expect found == expected.sorted_by(index => times[index])
}
