// Plans that may have been spoiled, for the tests of saves and links.
import random
import ./helpers { many_moves, settled }
import ./house { House }
import ./model { Model }
import ./plans { write_plan }

const scribbles: List<Text> = ["zzz", "", "k1B", "K1Bl", "k5Al", "k1Blp1Cl"]

// `sound` has just the moves of `plan` that can be read and made, as the plain model judges.
pub data Draft { plan: Text, sound: Text }

// Up to `faults` of its words are scribbles, or moves that can't be made.
pub fn draft(seed: u64, faults: Int) -> Draft {
  // The seeds that give more refits or knocks get more moves, and so about as many rooms.
  var dice = random.new(seed), house = House(), model = Model {}
  var words = List<Text>(), sound = List<Text>()
  for wanted in many_moves(seed)[..12 + 4 * Int(seed % 3) + 8 * Int(seed % 4 / 2)] {
    is_careless = words.size - sound.size < faults and dice.below(3) == 0
    move = if is_careless { wanted } else { settled(house, wanted) }
    if is_careless and dice.below(2) == 0 {
      words.push(scribbles[dice.below(scribbles.size)])
    } else if model.build(move) {
      for run in house.make(move) else panic("the model allowed it") { model.lay(run.spots) }
      words.push(write_plan([move]))
      sound.push(write_plan([move]))
    } else if is_careless {
      words.push(write_plan([move]))
    }
  }

  Draft { plan: words.join("-"), sound: sound.join("-") }
}
