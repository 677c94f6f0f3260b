import ./grid { Plot }
import ./rooms { Room }

fn spot(across: Int, level: Int) -> Spot { Spot { across, level } }

// A row of rooms on the ground, starting at the left, with a doorway between each pair.
fn terrace(width: Int) -> Shell {
  var shell = Shell {}
  for column in 0..width {
    plot = Plot { column, storey: 0 }
    shell.rooms[plot] = Room { plot, kind: :parlor }
    if column > 0 { shell.doorways.add(plot.wall(:left)) }
  }

  shell
}

test "a ground floor drain drops, and then slopes to the trap" {
  run = cheapest_run(terrace(3), Map(), spot(7, 10)) else panic("there's a way")
  expect run.spots.map(at => Int(at.across)) == [7, 7, 7, 7, 7, 7, 7, 7, 8, 9, 10]
  expect run.price == 7 * 1 + 3 * 3
}

test "a run passes over a doorway to reach a solid wall" {
  run = cheapest_run(terrace(3), Map(), spot(7, 18)) else panic("there's a way")
  expect run.spots.filter(at => at.is_at_wall_height()) == [spot(12, 11)]

  // It crosses the floor, goes down the wall, and crosses the base.
  expect run.price == (5 * 3 + 1) + 10 + (2 * 3 + 8)
}

test "a farther wall wins if it already has a pipe" {
  expect cheapest_run(terrace(3), Map(), spot(6, 18))?.spots.has(spot(12, 11)) == true

  var pipes: Pipes = Map()
  pipes[spot(0, 12)] = spot(0, 11)
  run = cheapest_run(terrace(3), pipes, spot(6, 18)) else panic("there's a way")
  expect run.spots.last() == spot(0, 12)
  expect run.price == 6 * 3
}

test "there's no run when the nearest solid wall is seven steps away" {
  expect cheapest_run(terrace(4), Map(), spot(6, 18)) is not none
  expect cheapest_run(terrace(4), Map(), spot(7, 18)) is none
}
