fn Calendar.rooms(self) -> List<Int> { List.filled_by(5, cycle => Int(@room(cycle))) }

test "bookings share a cycle's width, in whatever order they come" {
  var calendar = Calendar.new(4)
  calendar.book(3, 1)
  calendar.book(1, 3)
  calendar.book(1, 1)
  expect calendar.rooms() == [4, 0, 4, 3, 4]
}

test "full cycles are passed over" {
  var calendar = Calendar.new(2)
  for cycle in [1, 2, 4] { calendar.book(cycle, 2) }
  calendar.book(3, 1)
  expect List.filled_by(7, from => Int(calendar.first_with_room(from))) == [0, 3, 3, 3, 5, 5, 6]
}

test "only earlier cycles are forgotten" {
  var calendar = Calendar.new(2)
  for cycle in 0..4 { calendar.book(cycle, 1) }
  calendar.forget_before(2)
  expect calendar.rooms() == [0, 0, 1, 1, 2] and calendar.spare_width.size == 2
}
