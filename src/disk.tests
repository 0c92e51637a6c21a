import ./samples { disk_with }

test "a move carries one thread to a free slot" {
  var disk = disk_with(8, [0, 4])
  expect disk.move(Move { from: 4, to: 1 }) == 1
  expect disk.slots == [0, 1]
}

test "a move that can't be made says why" {
  var disk = disk_with(8, [0, 4])
  expect disk.move(Move { from: 0, to: 4 }) fails :taken(4)
  expect disk.move(Move { from: 0, to: 0 }) fails :taken(0)
  expect disk.move(Move { from: 3, to: 5 }) fails :no_thread(3)
  expect disk.move(Move { from: 0, to: 8 }) fails :no_such_slot(8)
}

test "two threads can't start in one slot" { expect disk_with(8, [2, 2]) fails :taken(2) }

test "a turn brings a later slot to the top, and a negative turn undoes it" {
  var disk = disk_with(8, [0, 2, 7])
  disk.turn(each(2, 10, -6))
  expect disk.slots == [6, 0, 5]
  disk.turn(-2)
  expect disk.slots == [0, 2, 7]
}

test "turns leave each thread in its real slot" (distances: List<Int>) {
  var disk = disk_with(8, [0, 2, 7])
  for distance in distances { disk.turn(distance) }
  expect disk.slots.map(slot => disk.real_slot(slot)) == [0, 2, 7]
}
