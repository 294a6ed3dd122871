fn cell(text: Str) -> Cell { Cell.read(text) else panic("not a cell") }

const hall = Bounds { min: [-8.0, 0.0, 10.0], max: [8.0, 8.0, 14.0] }

test "a cell reads back, and its parent is its name without the last digit" (
  octants: List<Octant>,
) {
  name = "r" + octants.map(octant => "{octant}").join("")
  if octants.size > 20 {
    expect Cell.read(name) is none
    return
  }

  expect "{cell(name)}" == name and cell(name).depth() == octants.size
  expect cell(name).parent() == Cell.read(name[..name.size - 1])
}

test "the deepest cells have no children" {
  name = "r" + each("0", "7").repeat(20)
  expect "{cell(name)}" == name
  expect cell(name).child(0) is none and Cell.read(name + "0") is none
}

expect Cell.read(each("", "0", "R0", "r8", "r-1", "r+1", "r 0", "rr", "r0/", "ré")) is none

test "each digit picks a half on every axis" {
  expect root.bounds_in(hall) == hall
  expect cell("r0").bounds_in(hall) == Bounds { min: [-8.0, 0.0, 10.0], max: [0.0, 4.0, 12.0] }
  expect cell("r1").bounds_in(hall) == Bounds { min: [0.0, 0.0, 10.0], max: [8.0, 4.0, 12.0] }
  expect cell("r2").bounds_in(hall) == Bounds { min: [-8.0, 4.0, 10.0], max: [0.0, 8.0, 12.0] }
  expect cell("r4").bounds_in(hall) == Bounds { min: [-8.0, 0.0, 12.0], max: [0.0, 4.0, 14.0] }
  expect cell("r16").bounds_in(hall) == Bounds { min: [0.0, 2.0, 11.0], max: [4.0, 4.0, 12.0] }
}

expect root.side_in(hall) == 16.0 and cell("r7").side_in(hall) == 8.0
expect cell("r" + "5".repeat(20)).side_in(hall) == 16.0 / 1_048_576.0

test "a middle lies between its ends, even if they're as close as can be" (
  one: Metres,
  far: Metres,
) {
  for other in [F64(far), one, one.nextafter(far), -one] {
    expect min(F64(one), other) <= halfway(one, other) <= max(F64(one), other)
  }
}
