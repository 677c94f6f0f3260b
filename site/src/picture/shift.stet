// The plumber's progress through his work. The rules lay each run at once, and this plays it back.
import ../rules/grid { Side, Spot, trap }
import ../rules/plumber { Pipes, Run }
import ./layout { Point, point_of }

// Between jobs he stands on the sewer, beside the trap.
const home = point_of(trap).plus(44.0, 44.0)

// These are in picture units a second.
const laying_speed = 230.0
const hurry_per_length = 3.0
const running_speed = 800.0

data Length { from: Spot, to: Spot }

pub type Shift {
  pub readonly position: Point = home,
  pub readonly facing: Side = :left,
  pub readonly is_laying: Bool = false,
  unlaid: List<Length> = [],
}

pub fn Shift.new() -> Shift { Shift {} }

pub fn Shift.has_work(self) -> Bool { not @unlaid.is_empty() }
pub fn Shift.is_over(self) -> Bool { not @has_work() and @position == home }

pub fn Shift.take_on(edit self, runs: [Run]) {
  for run in runs {
    for i in 1..run.spots.size {
      @unlaid.push(Length { from: run.spots[i - 1], to: run.spots[i] })
    }
  }
}

pub fn Shift.laid_part(self, pipes: Pipes) -> Pipes {
  var laid = copy pipes
  for length in @unlaid { _ = laid.swap_remove(length.from) }
  laid
}

// Where the length of pipe that he's pulling behind him begins.
pub fn Shift.loose_end(self) -> Point? {
  if @is_laying { point_of(try @unlaid.first()?.from) } else { none }
}

pub fn Shift.advance(edit self, seconds: F64) {
  if @is_laying {
    @lay((laying_speed + hurry_per_length * F64(@unlaid.size)) * seconds)
    return
  }

  var distance = running_speed * seconds
  goal = if @unlaid.first() is some(length) { point_of(length.from) } else { home }
  @is_laying = @go_to(goal, edit distance) and @has_work()
  if @is_over() { @facing = :left }
}

fn Shift.lay(edit self, reach: F64) {
  var distance = reach
  while @is_laying and @go_to(point_of(@unlaid[0].to), edit distance) {
    finished = @unlaid.remove(0)
    @is_laying = @unlaid.first()?.from == finished.to
  }
}

fn Shift.go_to(edit self, goal: Point, edit distance: F64) -> Bool {
  if goal.x != @position.x {
    @facing = if goal.x < @position.x { :left } else { :right }
  }

  @position.travel(goal, edit distance)
}
