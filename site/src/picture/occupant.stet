// A doll in her room, with the signs of how she's getting on.
import ../residents { Resident, doll_number }
import ../rules/rooms { Fixture, Kind, Room }
import ./doll { Doll, Face, Head, face_for }
import ./interiors { Quilt }
import ./layout { corner_of, placement_of, point_of, room_height, room_width }

// How far a doll is from her room's furnished wall.
table distance_from_wall(kind: Kind) -> Int {
  :bathroom or :kitchen => 29
  :bedroom              => 40
  :parlor               => 127
}

pub fn face_of(resident: Resident) -> Face {
  if resident.has_lost_ring { :aghast } else { face_for(resident.opinion) }
}

pub view Occupant(resident: Resident) {
  live face = face_of(resident)
  live number = doll_number(resident.room.plot)
  live x = distance_from_wall(resident.room.kind)

  <g class="occupant inked" transform={placement_of(resident.room)}>
    if resident.room.kind != :bedroom {
      <g transform="translate({@x} 0)"><Doll number={@number} face={@face}/></g>
    } else if resident.is_cross() {
      <path d="M30-26l4-22h12l5 22z" fill="#fff3b8"/>
      <g transform="translate({@x} -56)"><Head number={@number} face={@face}/></g>
      <Quilt/>
      <Gurgle is_under={resident.opinion == :complains(:gurgling_under_bed)}/>
    } else {
      <g transform="translate({@x} -39) rotate(-35)">
        <Head number={@number} face={@face} is_asleep={true}/>
      </g>
      <path class="drifting" d="M52-60h6l-6 6h6M63-71h8l-8 8h8" fill="none" stroke-width="1.6"/>
    }
    if resident.opinion == :admires {
      <path
        class="heart drifting"
        d="M{@x} -72q-13-9-7-15q4-3 7 3q3-6 7-3q6 6-7 15z"
        fill="#e8506b"
      />
    }
  </g>
}

view Gurgle(is_under: Bool) {
  <g transform={if is_under { "translate(70 4) rotate(-90)" } else { "translate(8 -92)" }}>
    <path class="gurgle" d="M7-7q6 7 0 14M14-12q10 12 0 24M21-17q14 17 0 34"/>
  </g>
}

pub view OutOfOrderSign(fixture: Fixture) {
  <g class="out-of-order inked" transform={point_of(fixture.drain).plus(0.0, -34.0).translation()}>
    <ellipse cy="24" rx="22" ry="3.5" fill="#7cc4e0"/>
    <circle r="11" fill="#c9404a"/>
    <path d="M-4-4l8 8M4-4l-8 8" stroke="#fff" stroke-width="3"/>
  </g>
}

pub view SpeechBubble(room: Room, words: Str) {
  live lines = in_two_lines(words)
  live tail = max(distance_from_wall(room.kind), 48) - room_width / 2

  <g
    class="speech"
    transform={corner_of(room.plot).plus(F64(room_width / 2), F64(-room_height)).translation()}
  >
    <g
      class="inked"
      fill="#fff"
      transform={if room.side == :left { "scale(1 1)" } else { "scale(-1 1)" }}
    >
      <rect x="-106" y="-8" width="212" height="48" rx="16"/>
      <path d="M{@tail} 39l-6 18 22-18"/>
    </g>
    <text y="12">{@lines.0}</text>
    <text y="30">{@lines.1}</text>
  </g>
}

// A small bubble with no words in it.
pub view SpeechMark(room: Room) {
  <g class="speaking inked" transform={placement_of(room)}>
    <g transform="translate({distance_from_wall(room.kind)} -66)">
      <path d="M2 0l6-16a23 23 0 0 1 10-45h48a23 23 0 0 1 0 46H26z" fill="#fff" stroke-width="3"/>
      <path d="M22-38h.1M42-38h.1M62-38h.1" stroke-width="10"/>
    </g>
  </g>
}

// Breaks the text at the space that's nearest its middle.
pub fn in_two_lines(text: Str) -> (Text, Text) {
  spaces = List.filled_by(text.size, i => i).filter(i => text[i] == ' ')
  at = spaces.min_by(i => (2 * i - text.size).abs()) else return (text, "")
  (text[..at], text[at + 1..])
}

expect in_two_lines("There's gurgling behind my bed!") == ("There's gurgling", "behind my bed!")
