import ./grid { all_plots }

fn spot(across: Int, level: Int) -> Spot { Spot { across, level } }

// One parlor, whose walls are 4 and 8 steps across.
fn one_room() -> Shell {
  plot = Plot { column: 1, storey: 0 }
  var shell = Shell {}
  shell.rooms[plot] = Room { plot, kind: :parlor }
  shell
}

test "a room can go on the ground or on another room" {
  free = all_plots().filter(plot => one_room().can_build_on(plot))
  expect free.map(plot => plot.name()) == ["1A", "1C", "1D", "1E", "2B"]
}

test "pipes fit in the base, the walls and the ceiling" (at: Spot) {
  is_in_wall = at.level == 11 and (at.across == 4 or at.across == 8)
  is_in_ceiling = 12 <= at.level <= 18 and 4 <= at.across <= 8
  expect one_room().can_hold_pipe(at) == (at.level <= 10 or is_in_wall or is_in_ceiling)
}

test "a pipe has to fall, and enters a wall only from straight above" {
  shell = one_room()
  expect shell.can_lay(spot(5, 13), spot(4, 12))
  expect shell.can_lay(spot(4, 12), spot(4, 11))
  expect not shell.can_lay(spot(5, 12), spot(4, 12))
  expect not shell.can_lay(spot(4, 12), spot(5, 13))
  expect not shell.can_lay(spot(6, 13), spot(4, 12))
  expect not shell.can_lay(spot(5, 12), spot(4, 11))
}

test "a doorway stops a pipe" {
  var shell = one_room()
  shell.doorways.add(spot(4, 11))
  expect not shell.can_lay(spot(4, 12), spot(4, 11))
  expect not shell.can_lay(spot(4, 11), spot(4, 10))
}
