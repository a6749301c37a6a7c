expect Heading.north.turned(-1) == :north_west
expect Heading.north_west.turned(1) == :north
expect Heading.east.turned(2) == :south
expect Heading.all.map(one => one.initials).join(" ") == "n ne e se s sw w nw"
expect Point { x: 3, y: 3 }.next(:north_east) == Point { x: 4, y: 2 }
expect Point { x: 0, y: 3 }.next(:west) is none
expect Point { x: 3, y: 16 }.next(:south_east) is none

test "the wall looks the same upside down" (point: Point, heading: Heading) {
  expect point.opposite().next(heading.turned(4)) == point.next(heading).map(to => to.opposite())
}
