import ./grid { Side }
import ./helpers { add, refit }

const kitchen = Plot { column: 2, storey: 0 }
const bathroom = Plot { column: 3, storey: 0 }

fn two_sinks() -> Household {
  var household = Household()
  _ = household.make(add(:kitchen, 2, 0))
  _ = household.make(add(:bathroom, 3, 0))
  household
}

test "a ring rolls to the trap, stays there, and only then can be recovered" {
  var household = two_sinks()
  expect household.drop_ring(kitchen)
  expect household.place_of_ring(kitchen) == :in_pipe(Spot { across: 9, level: 10 })
  for _ in 0..10 {
    expect household.open_trap() is none
    household.roll_ring()
  }

  expect household.place_of_ring(kitchen) == :in_trap
  household.roll_ring()
  expect household.open_trap() == kitchen
  expect household.place_of_ring(kitchen) == :on_finger
  expect household.open_trap() is none
}

test "only one ring is lost at a time" {
  var household = two_sinks()
  expect household.drop_ring(kitchen)
  expect not household.drop_ring(kitchen)
  expect not household.drop_ring(bathroom)
  expect household.place_of_ring(bathroom) == :on_finger
}

test "a ring can't go down a sink that's missing or out of order" {
  var household = Household()
  for column in 0..5 { _ = household.make(add(:parlor, column, 0)) }
  _ = household.make(add(:kitchen, 2, 1))
  for storey in 0..3 { expect not household.drop_ring(Plot { column: 2, storey }) }
}

test "a bathroom's ring goes down the sink, whichever way the room faces" {
  (side, across) = each((Side.left, 13), (Side.right, 15))
  var household = Household()
  _ = household.make(add(:bathroom, 3, 0, side: side))
  expect household.drop_ring(bathroom)
  expect household.place_of_ring(bathroom) == :in_pipe(Spot { across, level: 10 })
}

test "a refit waits until the trap is opened, and the ring then goes down the sink where it stands" {
  var household = two_sinks()
  mirror = refit(:kitchen, 2, 0, side: :right)
  expect household.drop_ring(kitchen)
  for _ in 0..=10 {
    expect household.make(mirror) is none
    household.roll_ring()
  }

  expect household.open_trap() == kitchen and household.make(mirror) is not none
  expect household.drop_ring(kitchen)
  expect household.place_of_ring(kitchen) == :in_pipe(Spot { across: 11, level: 10 })
}
