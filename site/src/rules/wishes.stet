// What a client can ask of a house.
import ./grid { Plot }
import ./house { House }
import ./opinions { downpipes, lacks_doorway, sleepless_dolls }
import ./rooms { Kind }

pub type Wish =
  | all_drain
  | room_on(kind: Kind, plot: Plot)
  | upstairs(Kind)
  | quiet
  | all_doorways
  | one_downpipe
  | budget(cents: Int)

pub fn Wish.is_broken_by(self, house: House) -> Bool {
  match self {
    :all_drain => not house.out_of_order().is_empty()
    :room_on(kind, plot) => house.shell.rooms.get(plot) is some(room) and room.kind != kind
    :upstairs(kind) => house.rooms().any(room => room.kind == kind and room.plot.storey == 0)
    :quiet => sleepless_dolls(house) > 0
    :all_doorways => house.rooms().any(room => lacks_doorway(house, room))
    :one_downpipe => downpipes(house) > 1
    :budget(cents) => house.bill() > cents
  }
}

pub fn Wish.words(self) -> Text {
  match self {
    :all_drain => "Everything drains"
    :room_on(kind, plot) => "A {kind.name} on {plot.name()}"
    :upstairs(kind) => "No {kind.name} on the ground floor"
    :quiet => "No gurgling near a bed"
    :all_doorways => "A doorway between all neighbors"
    :one_downpipe => "Just one downpipe"
    :budget(cents) => "A bill of {cents}¢ or less"
  }
}
