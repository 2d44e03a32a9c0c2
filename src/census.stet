// Keeps track of the least of some numbers that come and go.
import sorted { SortedMap }

pub type Census { counts: SortedMap<Int, Int> = SortedMap.new() }

pub fn Census.new() -> Census { Census {} }

pub fn Census.add(edit self, number: Int) { @counts.get_or_insert(number, 0) += 1 }

pub fn Census.remove(edit self, number: Int) {
  edit count = @counts.get(number) else panic("it was added")
  count -= 1
  if count == 0 { _ = @counts.remove(number) }
}

pub fn Census.least(self) -> Int? { @counts.first()?.key }

test "the least number stays until each copy of it has gone" {
  var census = Census.new()
  for number in [3, 2, 2] { census.add(number) }
  for least in [2, 2, 3] {
    expect census.least() == least
    census.remove(least)
  }

  expect census.least() is none
}
