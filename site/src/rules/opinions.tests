import ./helpers { add, house_of }
import ./house { Move }
import ./plans { read_plan }

fn opinions(moves: [Move]) -> List<Opinion> {
  house = house_of(moves)
  house.rooms().map(room => opinion_in(house, room))
}

test "a pipe in the wall disturbs only a bed that stands against that wall" {
  expect opinions([add(:bedroom, 2, 0), add(:kitchen, 2, 1)])
    == [:complains(:gurgling_behind_bed), :content]
  expect opinions([add(:bedroom, 2, 0, side: :right), add(:kitchen, 2, 1)]) == [:content, :content]
}

test "a pipe under the bed is heard upstairs, but not through the ground floor" {
  upstairs = [
    add(:parlor, 0, 0),
    add(:parlor, 1, 0),
    add(:parlor, 2, 0),
    add(:kitchen, 1, 1, side: :right),
    add(:bedroom, 2, 1),
    add(:bedroom, 0, 1),
    add(:bedroom, 2, 2),
  ]
  expect opinions(upstairs)[4..] == [:complains(:gurgling_under_bed), :content, :content]
  expect opinions([add(:kitchen, 0, 0), add(:bedroom, 1, 0)]) == [:content, :content]
}

test "a pipe at the very bottom of the floor is heard too" {
  moves = read_plan("k1Cl-w1Bl-b2Cr-w2Br") else panic("that isn't a plan")
  expect opinions(moves) == [:content, :content, :complains(:gurgling_under_bed), :content]
}

test "a parlor misses a doorway that a pipe has taken" {
  expect opinions([add(:bedroom, 1, 0), add(:kitchen, 1, 1), add(:parlor, 2, 0)])
    == [:content, :content, :complains(:no_doorway)]
}

test "everyone admires one shared downpipe, and the parlors object to two" {
  tower = [add(:parlor, 0, 0), add(:kitchen, 0, 1), add(:kitchen, 0, 2)]
  expect opinions(tower) == [:admires, :admires, :admires]
  apart = [add(:parlor, 0, 0), add(:kitchen, 0, 1), add(:kitchen, 4, 0), add(:kitchen, 4, 1)]
  expect opinions(apart) == [:complains(:too_many_downpipes), :content, :content, :content]
}

test "two downpipes aren't tidy, even with no parlor to object" {
  apart = [add(:kitchen, 0, 0), add(:kitchen, 0, 1), add(:kitchen, 4, 0), add(:kitchen, 4, 1)]
  expect not is_tidy(house_of(apart)) and not is_tidy(House())
}

test "nobody admires a house that keeps a doll awake" {
  tower = [add(:bedroom, 0, 0), add(:kitchen, 0, 1), add(:kitchen, 0, 2)]
  expect opinions(tower) == [:admires, :admires, :admires]
  noisy = [add(:bedroom, 0, 0, side: :right), add(:kitchen, 0, 1), add(:kitchen, 0, 2)]
  expect opinions(noisy) == [:complains(:gurgling_behind_bed), :content, :content]
}
