// The houses that there are to build. A commission fixes the shape, the rooms and some wishes.
import ./grid { Plot, all_plots, columns }
import ./house { House, Move }
import ./opinions { has_wet_pipe_by_bed }
import ./rooms { Kind }
import ./wishes { Wish }

pub table Job | title: Str             | blurb: Str {
  own_house   | "Your own dollhouse"   | "Pick a room, then a plot, and the plumber does the rest. For a puzzle, take a job."
  cottage     | "Honeymoon Cottage"    | "Four rooms for two newlyweds. Flip a room to move its bed or its drains."
  townhouse   | "The Narrow Townhouse" | "It's a long way from the sewer, so the drains had better share."
  bakery      | "The Attic Bakery"     | "Pipes can't cross doorways. But they can get there first."
  towers      | "The Sisters' Towers"  | "They won't share a bathroom, and they're all light sleepers."
  lodgings    | "Mrs. Peg's Lodgings"  | "Five lodgers, with all the plumbing over their heads."
  hotel       | "The Grand Hotel"      | "Fourteen rooms, a rooftop kitchen and a very small budget."
  visit       | "A friend's dollhouse" | "It came in a link. Add to it as you like, since your own is safe under Jobs."
}

pub data Commission {
  // How many storeys each column has.
  heights: [Int; columns],

  // How many bathrooms, kitchens, parlors and bedrooms fill them.
  stock: [Int; 4],
  wishes: List<Wish>,
}

pub fn Job.commission(self) -> Commission? {
  match self {
    :own_house | :visit => none
    :cottage => Commission {
      heights: [0, 2, 2, 0, 0],
      stock: [1, 1, 1, 1],
      wishes: [:upstairs(:bathroom), :quiet, :budget(48)],
    }
    :townhouse => Commission {
      heights: [0, 0, 0, 3, 3],
      stock: [2, 1, 1, 2],
      wishes: [
        :upstairs(:bathroom), :upstairs(:bedroom), :all_doorways, :one_downpipe, :quiet,
        :budget(85),
      ],
    }
    :bakery => Commission {
      heights: [1, 2, 2, 2, 1],
      stock: [1, 2, 3, 2],
      wishes: [room_on(:bathroom, 2, 1), :upstairs(:kitchen), :one_downpipe, :quiet, :budget(60)],
    }
    :towers => Commission {
      heights: [0, 3, 2, 3, 0],
      stock: [2, 1, 1, 4],
      wishes: [
        room_on(:bathroom, 1, 2), room_on(:bathroom, 3, 2), :all_doorways, :quiet, :budget(140),
      ],
    }
    :lodgings => Commission {
      heights: [3, 3, 3, 0, 0],
      stock: [2, 1, 1, 5],
      wishes: [
        room_on(:kitchen, 0, 2), room_on(:bathroom, 1, 2), :upstairs(:bathroom), :all_doorways,
        :quiet, :budget(150),
      ],
    }
    :hotel => Commission {
      heights: [2, 3, 4, 3, 2],
      stock: [3, 2, 3, 6],
      wishes: [
        room_on(:kitchen, 2, 3), room_on(:bathroom, 3, 2), :upstairs(:bathroom), :one_downpipe,
        :quiet, :budget(130),
      ],
    }
  }
}

fn room_on(kind: Kind, column: Int, storey: Int) -> Wish { :room_on(kind, Plot { column, storey }) }

pub fn Job.wishes(self) -> List<Wish> {
  commission = @commission() else return []
  [Wish.all_drain] + commission.wishes
}

pub fn Job.plots(self) -> List<Plot> {
  commission = @commission() else return all_plots()
  all_plots().filter(plot => plot.storey < commission.heights[plot.column])
}

// This is none if there's no limit.
pub fn Job.rooms_left(self, house: House, kind: Kind) -> Int? {
  (try @commission()).stock[Int(kind)] - house.rooms().count(room => room.kind == kind)
}

pub fn Job.allows(self, house: House, move: Move) -> Bool {
  match move {
    :add(room) => @plots().has(room.plot) and @rooms_left(house, room.kind) != 0
    :brick_up(_) | :knock_through(_) => true

    // Mirroring a room takes nothing from the stock.
    :refit(room) =>
      house.shell.rooms.get(room.plot)?.kind == room.kind or @rooms_left(house, room.kind) != 0
  }
}

pub type Progress = building | unsatisfied | finished

pub fn Job.progress(self, house: House) -> Progress {
  // A commission is finished exactly when it has enough rooms, and breaks none of its wishes.
  claim (result == :finished)
    == (@commission() is not none
      and house.rooms().size >= @plots().size
      and every wish in @wishes() { not wish.is_broken_by(house) })

  // No client accepts a fixture that doesn't drain, or a noisy bed if they wished for quiet.
  claim if result == :finished {
    every fixture in house.shell.fixtures() { house.pipes.has(fixture.drain) }
  }

  claim if result == :finished and @wishes().has(:quiet) {
    every room in house.rooms() { not has_wet_pipe_by_bed(house, room) }
  }

  if @commission() is none or house.rooms().size < @plots().size { return :building }
  if @wishes().any(wish => wish.is_broken_by(house)) { :unsatisfied } else { :finished }
}
