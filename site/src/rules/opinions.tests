import ./helpers { add, house_of, many_moves, refit }
import ./house { Move }
import ./model { Cell, Model, drains_of, left_wall, right_wall }
import ./plans { read_plan }
import ./walk { Pair, walk }
import ./wishes { Wish }

fn opinions(moves: [Move]) -> List<Opinion> {
  house = house_of(moves)
  house.rooms().map(room => opinion_in(house, house.wet_pipes(), room))
}

test "a pipe in the wall disturbs only a bed that stands against that wall" {
  expect opinions([add(:bedroom, 2, 0), add(:kitchen, 2, 1)])
    == [:complains(:gurgling_behind_bed), :content]
  expect opinions([add(:bedroom, 2, 0, side: :right), add(:kitchen, 2, 1)]) == [:content, :content]
}

test "a pipe under the bed is heard upstairs, but not through the ground floor" {
  upstairs = [
    add(:parlor, 0, 0),
    add(:parlor, 1, 0),
    add(:parlor, 2, 0),
    add(:kitchen, 1, 1, side: :right),
    add(:bedroom, 2, 1),
    add(:bedroom, 0, 1),
    add(:bedroom, 2, 2),
  ]
  expect opinions(upstairs)[4..] == [:complains(:gurgling_under_bed), :content, :content]
  expect opinions([add(:kitchen, 0, 0), add(:bedroom, 1, 0)]) == [:content, :content]
}

test "a pipe at the very bottom of the floor is heard too" {
  moves = read_plan("k1Cl-w1Bl-b2Cr-w2Br") else panic("that isn't a plan")
  expect opinions(moves) == [:content, :content, :complains(:gurgling_under_bed), :content]
}

test "a parlor misses a doorway that a pipe has taken" {
  expect opinions([add(:bedroom, 1, 0), add(:kitchen, 1, 1), add(:parlor, 2, 0)])
    == [:content, :content, :complains(:no_doorway)]
}

test "everyone admires one shared downpipe, and the parlors object to two" {
  tower = [add(:parlor, 0, 0), add(:kitchen, 0, 1), add(:kitchen, 0, 2)]
  expect opinions(tower) == [:admires, :admires, :admires]
  apart = [add(:parlor, 0, 0), add(:kitchen, 0, 1), add(:kitchen, 4, 0), add(:kitchen, 4, 1)]
  expect opinions(apart) == [:complains(:too_many_downpipes), :content, :content, :content]
}

test "two downpipes aren't tidy, even with no parlor to object" {
  apart = [add(:kitchen, 0, 0), add(:kitchen, 0, 1), add(:kitchen, 4, 0), add(:kitchen, 4, 1)]
  for house in [house_of(apart), House()] { expect not is_tidy(house, house.wet_pipes()) }
}

test "nobody admires a house that keeps a doll awake" {
  tower = [add(:bedroom, 0, 0), add(:kitchen, 0, 1), add(:kitchen, 0, 2)]
  expect opinions(tower) == [:admires, :admires, :admires]
  noisy = [add(:bedroom, 0, 0, side: :right), add(:kitchen, 0, 1), add(:kitchen, 0, 2)]
  expect opinions(noisy) == [:complains(:gurgling_behind_bed), :content, :content]
}

test "a dry pipe isn't heard or counted, until a fixture drains through it again" {
  dry = [add(:bedroom, 2, 0), add(:kitchen, 2, 1), refit(:parlor, 2, 1)]
  expect opinions(dry) == [:content, :content] and downpipes(house_of(dry)) == 0
  wet = dry[..] + [refit(:kitchen, 2, 1)]
  expect opinions(wet) == [:complains(:gurgling_behind_bed), :content]
  expect downpipes(house_of(wet)) == 1
}

fn model_downpipes(wet: Set<Cell>) -> Int {
  [11, 19, 27, 35].map(level => wet.count(at => at.1 == level)).max() else 0
}

fn has_bricks(model: Model, room: Room) -> Bool {
  model.party_walls(room).any(wall => not model.doorways.has(wall))
}

fn model_complaint(model: Model, wet: Set<Cell>, room: Room) -> Complaint? {
  for i, drain in drains_of(room) {
    if not model.pipes.has(drain) { return :out_of_order([Appliance.sink, :toilet, :bath][i]) }
  }

  if room.kind == :bedroom {
    (x, y) = if room.side == :left { left_wall(room) } else { right_wall(room) }
    if wet.has((x, y)) { return :gurgling_behind_bed }
    bed = if room.side == :left { x + 1 } else { x - 1 }
    for depth in 1..=7 {
      if y > 11 and wet.has((bed, y - depth)) { return :gurgling_under_bed }
    }
  }

  if room.kind == :parlor and has_bricks(model, room) { return :no_doorway }
  if room.kind == :parlor and model_downpipes(wet) > 1 { return :too_many_downpipes }
  none
}

test "the dolls and the clients judge a growing house as a plain model does" (seed: u64) {
  for step in walk(many_moves(seed)) {
    Pair { house, model } = step.now
    wet = model.wet_pipes()
    cross = model.rooms.filter(room => model_complaint(model, wet, room) is not none)
    sinks = model.rooms.count(room => not drains_of(room).is_empty())
    is_admired = cross.is_empty() and sinks >= 2 and model_downpipes(wet) <= 1
    for room in model.rooms {
      expect opinion_in(house, house.wet_pipes(), room) == match model_complaint(model, wet, room) {
        some(complaint) => :complains(complaint)
        none => if is_admired { :admires } else { :content }
      }
    }

    expect downpipes(house) == model_downpipes(wet)
    expect Wish.one_downpipe.is_broken_by(house) == (model_downpipes(wet) > 1)
    expect Wish.quiet.is_broken_by(house) == cross.any(room => room.kind == :bedroom)
    expect Wish.all_doorways.is_broken_by(house) == model.rooms.any(room => has_bricks(model, room))
  }
}
