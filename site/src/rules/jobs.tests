import ./helpers { add, house_of, refit }
import ./plans { read_plan }
import ./samples { solution }

fn planned(plan: Str) -> House { house_of(read_plan(plan) else panic("that isn't a plan")) }

test "every commission can be finished, with no room left over" {
  job = each(Job.all.filter(job => job.commission() is not none))
  var house = House()
  for move in read_plan(solution(job)) else [] {
    expect job.progress(house) == :building and job.allows(house, move)
    expect house.make(move) is not none
  }

  expect job.progress(house) == :finished
  expect Kind.all.all(kind => job.rooms_left(house, kind) == 0)
}

test "a commission keeps to its plots and its stock" {
  house = planned("k1Bl")
  expect Job.cottage.allows(house, add(:parlor, 2, 0))
  expect not Job.cottage.allows(house, add(:parlor, 3, 0))
  expect not Job.cottage.allows(house, add(:kitchen, 2, 0))
  expect Job.own_house.allows(house, add(:kitchen, 3, 0))
  expect not Job.cottage.allows(planned("k1Bl-p2Bl"), add(:bedroom, 1, 2))
}

test "any job lets a doorway be bricked up" {
  expect each(Job.all).allows(planned("k1Bl-p1Cl"), :brick_up(Plot { column: 1, storey: 0 }))
}

test "a refit takes a room from the stock and puts one back, and mirroring needs none" {
  house = planned("k1Bl-p1Cl")
  expect not Job.cottage.allows(house, refit(:kitchen, 2, 0))
  expect Job.own_house.allows(house, refit(:kitchen, 2, 0))
  expect Job.cottage.allows(house, refit(:kitchen, 1, 0, side: :right))
  expect Job.cottage.allows(house, refit(:bedroom, 2, 0))
  expect Kind.all.map(kind => Job.cottage.rooms_left(planned("k1Bl-p1Cl-rb1Cl"), kind) else -1)
    == [1, 0, 1, 0]
}

fn tells_apart(wish: Wish, kept: Str, broken: Str) -> Bool {
  not wish.is_broken_by(planned(kept)) and wish.is_broken_by(planned(broken))
}

test "each wish tells a house that keeps it from one that nearly does" {
  expect tells_apart(:all_drain, "p1Al-p1Bl-p1Cl-p1Dl-k2Bl", "p1Al-p1Bl-p1Cl-p1Dl-k2Br")
  expect tells_apart(room_on(:kitchen, 1, 0), "p1Al-k1Bl", "k1Al-p1Bl")
  expect tells_apart(:upstairs(:kitchen), "p1Al-k2Al", "k1Al-k2Al")
  expect tells_apart(:quiet, "b1Cr-k2Cl", "b1Cl-k2Cl")
  expect tells_apart(:all_doorways, "b1Al-b1Bl", "b1Al-b1Bl-x1A")
  expect tells_apart(:one_downpipe, "p1Al-k2Al-k3Al", "p1Al-k2Al-p1El-k2El")
  expect tells_apart(:budget(12), "k1Cl", "k1Dl")
  expect tells_apart(:budget(16), "k1Cl", "k1Cl-rp1Cl")
}

test "a wish about where a room goes is judged on every plot" {
  plot = each(all_plots())
  below = List.filled_by(plot.storey, storey => add(:parlor, plot.column, storey))
  house = house_of(below + [add(:bedroom, plot.column, plot.storey)])
  expect Wish.upstairs(:bedroom).is_broken_by(house) == (plot.storey == 0)
  expect Wish.room_on(:kitchen, plot).is_broken_by(house)
  expect not Wish.room_on(:bedroom, plot).is_broken_by(house)
}
