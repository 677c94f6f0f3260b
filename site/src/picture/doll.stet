// A peg doll. She faces right, and her feet are at the origin.
import ../rules/opinions { Opinion }

pub type Face = calm | cross | delighted | aghast

pub table face_for(opinion: Opinion) -> Face {
  :complains(_) => :cross
  :content      => :calm
  :admires      => :delighted
}

const skins: [Literal; 4] = ["#f8d5b8", "#e9b98f", "#c98d5f", "#96603f"]
const hairs: [Literal; 5] = ["#3a2a28", "#b5562f", "#ddd6d0", "#2e2733", "#e2b455"]
const dresses: [Literal; 6] = ["#7d6bb3", "#d9645f", "#35628f", "#e8a63c", "#4f9a83", "#cf6fa3"]

pub view Doll(number: Int, face: Face) {
  live skin = skins[number % skins.size]

  <path d="M-4-2h.1M5-2h.1" stroke-width="5"/>
  <path d="M-5-42h10l2 12 7 26q-14 3-28 0l7-26z" fill={dresses[number % dresses.size]}/>
  <path d="M-5-29h11l3 18q-8 4-16 0z" fill="#fffaf0"/>
  <path d="M4-38l12-5" stroke-width="6"/>
  <path d="M4-38l12-5" stroke={@skin} stroke-width="3.8"/>
  <g transform="translate(0 -51)"><Head number={number} face={face}/></g>
}

pub view Head(number: Int, face: Face, is_asleep: Bool = false) {
  live hair = hairs[number % hairs.size]

  match number % 3 {
    0 => <circle cy="-13" r="5.5" fill={@hair}/>
    1 => for x in [-12, 12] { <circle cx={x} cy="-4" r="5" fill={@hair}/> }
    else => <path d="M-13 9V-1a13 13 0 0 1 26 0V9z" fill={@hair}/>
  }
  <circle r="11" fill={skins[number % skins.size]}/>
  <path d="M-11-1a11 11 0 0 1 22 0q-7-1-10-6q-4 5-12 6z" fill={@hair}/>
  <path d="M-6 4h.1M7 4h.1" stroke="#e8777788" stroke-width="4.5"/>
  <g fill="none">
    if is_asleep {
      <path d="M-6 1q2 2 4 0M3 1q2 2 4 0"/>
    } else {
      <path d="M-3.5 1h.1M4.5 1h.1" stroke-width="2.6"/>
    }
    match face {
      :cross => <path d="M-2 7.5q2.5-3 5 0M-6-3l4 1.5M7-3l-4 1.5"/>
      :calm => <path d="M-1.5 6q2 1.5 4 0"/>
      :aghast => <ellipse cx="0.5" cy="6.5" rx="1.8" ry="2.6" fill="#5c2229"/>
      :delighted => <path d="M-2.5 5h6q-3 6-6 0z" fill="#a8434f"/>
    }
  </g>
}
