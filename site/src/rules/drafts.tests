// Plans that may have been spoiled, for the tests of saves and links.
import random
import ./helpers { many_moves, mix_for, settled }
import ./plans { write_plan }
import ./walk { Pair }

const scribbles: List<Text> = ["zzz", "", "k1B", "K1Bl", "k5Al", "k1Blp1Cl"]

// `sound` has just the moves of `plan` that can be read and made, as the plain model judges.
pub data Draft { plan: Text, sound: Text }

// Up to `faults` of its words are scribbles, or moves that can't be made.
pub fn draft(seed: u64, faults: Int) -> Draft {
  var dice = random.new(seed), pair = Pair {}
  var words = List<Text>(), sound = List<Text>()

  // Going by rounds gives every mix about as many rooms.
  for wanted in many_moves(seed)[..mix_for(seed).moves_in(12)] {
    is_careless = words.size - sound.size < faults and dice.below(3) == 0
    move = if is_careless { wanted } else { settled(pair.house, wanted) }
    if is_careless and dice.below(2) == 0 {
      words.push(scribbles[dice.below(scribbles.size)])
    } else if pair.make(move) is not none {
      words.push(write_plan([move]))
      sound.push(write_plan([move]))
    } else if is_careless {
      words.push(write_plan([move]))
    }
  }

  Draft { plan: words.join("-"), sound: sound.join("-") }
}
