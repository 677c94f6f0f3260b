// What a move would lead to, which the plumber tells the player before it's made.
import ./house { House, Move }
import ./plumber { Pipes }

// `stranded` counts the fixtures of the new or refitted room that wouldn't drain, and `mended` the
// old ones that would start to. One room can do both.
pub data Quote { new_pipes: Pipes, price: Int, stranded: Size, mended: Size }

pub fn quote_for(house: House, move: Move) -> Quote {
  var after = copy house
  _ = after.make(move)
  var new_pipes = copy after.pipes
  new_pipes.retain((spot, _) => not house.pipes.has(spot))
  fitted = if move is :add(room) | :refit(room) { room.fixtures() } else { [] }
  Quote {
    new_pipes,
    price: after.bill() - house.bill(),
    stranded: fitted.count(fixture => not after.is_working(fixture)),
    mended: house.out_of_order().count(fixture => after.is_working(fixture)),
  }
}

// Any warning comes first, and then the price.
pub fn Quote.phrases(self) -> List<Text> {
  var phrases = List<Text>()
  if @stranded > 0 { phrases.push("{@stranded} won't drain") }
  if @mended > 0 {
    phrases.push("Mends {@mended} for {@price}¢")
  } else if @price > 0 {
    phrases.push("{@price}¢")
  }

  if phrases.is_empty() { ["No pipes"] } else { phrases }
}

pub fn Quote.words(self) -> Text { @phrases().join(", ") }
