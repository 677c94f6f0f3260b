// Who lives in each room, and how they put their opinions.
import ./rules/grid { Plot, columns }
import ./rules/house { House }
import ./rules/opinions { Opinion, opinion_in }
import ./rules/rooms { Kind, Room }

const names: List<Text> = [
  "Agnes", "Mabel", "Ottilie", "Posy", "Hattie",
  "Imani", "Winnie", "Clara", "Dot", "Mei",
  "Nell", "Priya", "Edith", "Lottie", "Rosa",
  "Tilly", "Vera", "Yuki", "Bea", "Zelda",
]

pub data Resident { room: Room, opinion: Opinion, has_lost_ring: Bool }

pub fn residents_of(house: House, ring_loser: Plot?) -> List<Resident> {
  wet = house.wet_pipes()
  house.rooms().map(room => Resident {
    room,
    opinion: opinion_in(house, wet, room),
    has_lost_ring: ring_loser == room.plot,
  })
}

// The doll's name, her looks and her turn of phrase all go by this number.
pub fn doll_number(plot: Plot) -> Int { plot.storey * columns + plot.column }

pub fn doll_name(plot: Plot) -> Text { names[doll_number(plot)] }

pub fn Resident.is_cross(self) -> Bool { @opinion is :complains(_) }

pub fn Resident.remark(self) -> Text {
  if @has_lost_ring { return "Oh no, oh no, no! My wedding ring!" }
  lines = lines_for(@opinion, @room.kind)
  lines[doll_number(@room.plot) % lines.size]
}

fn lines_for(opinion: Opinion, kind: Kind) -> List<Text> {
  match opinion {
    :complains(:out_of_order(appliance)) => [
      "My {appliance.name} won't drain! Brick up a doorway below.",
    ]
    :complains(:gurgling_behind_bed) => [
      "There's gurgling behind my bed!",
      "Glug, glug, all night, right behind my bed.",
    ]
    :complains(:gurgling_under_bed) => [
      "Something is gurgling under my bed!",
      "Must it all gurgle under my bed?",
    ]
    :complains(:no_doorway) => [
      "Bricks, where a doorway ought to be!",
      "Must my guests come in by the chimney?",
    ]
    :complains(:too_many_downpipes) => [
      "A nice house makes do with one downpipe.",
      "So many downpipes! What will people say?",
    ]
    :admires => [
      "Such tidy pipes! I could weep.",
      "The tidiest drains in the nursery!",
      "So tidy! We must show the teddy bears.",
    ]
    :content => small_talk(kind)
  }
}

fn small_talk(kind: Kind) -> List<Text> {
  match kind {
    :bathroom => ["This soap does make my ring slippery.", "My ring is a little loose, you know."]
    :kitchen => ["I never take off my ring to wash up.", "What a wide plughole this sink has."]
    :parlor => ["One doesn't discuss drains at tea.", "Is there a tiny man in our ceiling?"]
    :bedroom => ["Not a gurgle. Good night.", "Five more minutes…"]
  }
}
