type Second = Int where 0 <= it <= 5
type Places = Int where 0 <= it <= 40

test "the next deadline that has passed is the one that a search of every place finds" (
  places: Places,
  changes: List<(u8, Second?)>,
  now: Second,
) {
  var deadlines = Deadlines(places), plain = List<Second?>.filled(places, none)
  for (drawn, second) in changes {
    if places == 0 { break }
    place = drawn % places
    deadlines.set(place, second.map(it => Moment.from_seconds(it)))
    plain[place] = second
  }

  for first in 0..=places {
    distance = plain[first..].find_where(it => it is some(second) and second <= now)
    expect deadlines.next_passed(first, Moment.from_seconds(now)) == distance.map(it => first + it)
  }
}

test "a deadline is found in the last of 100,000 places, and not once it's taken away" {
  now = Moment.epoch()
  var deadlines = Deadlines(100_000)
  for place in 0..100_000 { deadlines.set(place, now + 1us) }
  deadlines.set(99_999, now)
  expect deadlines.next_passed(0, now) == 99_999 and deadlines.next_passed(100_000, now) is none

  deadlines.set(99_999, none)
  expect deadlines.next_passed(0, now) is none
}
