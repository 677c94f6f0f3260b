// What's inside each kind of room. The origin is the room's bottom left corner, and the drains are
// at x = 56, 112 and 168.
import ../rules/rooms { Kind }
import ./layout { room_height, room_width }

pub view Wallpapers() {
  <defs>
    <pattern id="bathroom-paper" width="14" height="14" patternUnits="userSpaceOnUse">
      <rect width="14" height="14" fill="#b5dbe4"/>
      <path d="M0 .5h14M.5 0v14" stroke="#dcf0f3"/>
    </pattern>
    <pattern id="kitchen-paper" width="16" height="16" patternUnits="userSpaceOnUse">
      <rect width="16" height="16" fill="#fdefbd"/>
      <rect width="8" height="16" fill="#f3c85b44"/>
      <rect width="16" height="8" fill="#f3c85b44"/>
    </pattern>
    <pattern id="parlor-paper" width="22" height="26" patternUnits="userSpaceOnUse">
      <rect width="22" height="26" fill="#a3bf93"/>
      <path d="M0 0h2v26h-2zM12 6l4 7-4 7-4-7z" fill="#c2d6ad"/>
    </pattern>
    <pattern id="bedroom-paper" width="22" height="22" patternUnits="userSpaceOnUse">
      <rect width="22" height="22" fill="#f4cdd0"/>
      <path d="M5 5h.1M16 16h.1" stroke="#e2a0ac" stroke-width="4.5" stroke-linecap="round"/>
    </pattern>
  </defs>
}

pub view Interior(kind: Kind) {
  <rect
    class="wallpaper wallpaper-{kind.name}"
    y={-room_height}
    width={room_width}
    height={room_height}
  />
  <rect y={-room_height} width={room_width} height="7" fill="#43291f22"/>
  <rect y="-9" width={room_width} height="9" fill="#fffaf0"/>
  <g class="inked">
    match kind {
      :bathroom => <Bathroom/>
      :kitchen => <Kitchen/>
      :parlor => <Parlor/>
      :bedroom => <Bedroom/>
    }
  </g>
}

view Bathroom() {
  // The basin, under its mirror.
  <ellipse cx="56" cy="-84" rx="13" ry="17" fill="#f0c05a"/>
  <ellipse cx="56" cy="-84" rx="9.5" ry="13.5" fill="#eefafc"/>
  <Tap x={64} y={-44}/>
  <path d="M48 0q5-14 3-30h10q-2 16 3 30z" fill="#fff"/>
  <path d="M38-44h36q0 16-18 16t-18-16z" fill="#fff"/>

  // The toilet, with a high cistern.
  <rect x="110" y="-94" width="4" height="70" fill="#dd8546"/>
  <rect x="96" y="-113" width="32" height="20" rx="3" fill="#a9714b"/>
  <path d="M128-107h5v34" fill="none"/>
  <ellipse cx="133" cy="-69" rx="2.2" ry="4.5" fill="#fff"/>
  <ellipse cx="112" cy="-37" rx="11" ry="13" fill="#a9714b"/>
  <path d="M98-24h28q0 12-8 15l3 9h-18l3-9q-8-3-8-15z" fill="#fff"/>
  <rect x="96" y="-27" width="32" height="4.5" rx="2" fill="#c48a5c"/>

  // The bath, and its duck.
  <Window x={176} curtain="#fff6df"/>
  <Tap x={204} y={-36}/>
  <path d="M144-36a6 6 0 0 1 9-6a7 7 0 0 1 13 6z" fill="#fff"/>
  <path d="M172-44l-4 1 4 2q-2 6 6 6q9 0 9-8l-7 2a4.5 4.5 0 1 0-8-3z" fill="#ffd447"/>
  <rect x="165" y="-10" width="6" height="10" fill="#dd8546"/>
  <path d="M150-10l-4 10h5l5-9zM196-10l4 10h-5l-5-9z" fill="#f0c05a"/>
  <path d="M138-33h70q0 26-20 26h-30q-20 0-20-26z" fill="#f4a9a3"/>
  <rect x="135" y="-37" width="76" height="5.5" rx="2.7" fill="#fff"/>
}

view Kitchen() {
  <Window x={66} curtain="#d9645f"/>

  // The sink, in its dresser.
  <Tap x={66} y={-42}/>
  <rect x="38" y="-38" width="96" height="38" fill="#7fb0bd"/>
  <path d="M44-20h30v15h-30zM82-32h20v27h-20zM108-32h20v27h-20z" fill="#9cc6d0"/>
  <rect x="76" y="-42" width="61" height="5" rx="1.5" fill="#c48a5c"/>
  <rect x="37" y="-43" width="40" height="18" rx="3" fill="#fff"/>

  // A cake, and a shelf of jam.
  <rect x="102" y="-54" width="22" height="12" rx="3" fill="#f7c6cf"/>
  <circle cx="113" cy="-56" r="2.5" fill="#c9404a"/>
  <rect x="104" y="-102" width="10" height="13" rx="2" fill="#b8505a"/>
  <rect x="118" y="-105" width="10" height="16" rx="2" fill="#eda24a"/>
  <rect x="132" y="-100" width="10" height="11" rx="2" fill="#7fa86b"/>
  <rect x="99" y="-89" width="48" height="4" fill="#c48a5c"/>

  // The range, with the kettle on.
  <rect x="188" y="-132" width="10" height="90" fill="#5a5560"/>
  <path d="M160-57a7 7 0 0 1 14 0" fill="none"/>
  <path d="M157-45l-6-11 7 3a10 10 0 0 1 19 8z" fill="#dd8546"/>
  <path d="M151-42h54V0h-6l-2-5h-38l-2 5h-6z" fill="#5a5560"/>
  <rect x="148" y="-46" width="60" height="5" rx="2" fill="#403c45"/>
  <rect x="161" y="-29" width="34" height="18" rx="4" fill="#ffb257"/>
  <path d="M164-35h.1M178-35h.1M192-35h.1" stroke="#f0c05a" stroke-width="4"/>
}

view Parlor() {
  // A seascape, over the sofa.
  <rect x="40" y="-108" width="48" height="35" rx="2" fill="#f0c05a"/>
  <rect x="45" y="-103" width="38" height="25" fill="#cfe9f0"/>
  <path d="M45-85q9-4 19 0t19 0v7h-38z" fill="#4f86a8"/>
  <path d="M64-100v12h-9zM66-96l6 8h-6z" fill="#fff"/>
  <path d="M28-10v9M100-10v9" stroke-width="4"/>
  <path d="M26-20v-20q0-10 16-9q22-12 44 0q16-1 16 9v20z" fill="#a8434f"/>
  <path d="M46-38h.1M64-42h.1M82-38h.1" stroke="#f0c05a" stroke-width="3"/>
  <path d="M22-8v-16a7 7 0 1 1 11 0h62a7 7 0 1 1 11 0v16z" fill="#c65d68"/>

  // The lamp.
  <path d="M122-132v16"/>
  <circle cx="122" cy="-104" r="4" fill="#fff3b8"/>
  <path d="M108-104a14 13 0 0 1 28 0z" fill="#eda24a"/>

  // The fireplace, and its clock.
  <rect x="150" y="-54" width="56" height="54" fill="#f3e8d4"/>
  <path d="M160 0v-26a18 16 0 0 1 36 0V0z" fill="#3a2924"/>
  <path d="M168-2q-4-10 4-17q1 5 4 5q-1-10 6-14q0 8 5 13t1 13z" fill="#ff9d3c" stroke="none"/>
  <path d="M174-2q-1-7 5-11q6 6 4 11z" fill="#ffe07a" stroke="none"/>
  <rect x="146" y="-59" width="64" height="6" rx="2" fill="#a9714b"/>
  <path d="M164-59q5-3 5-11a9 9 0 0 1 18 0q0 8 5 11z" fill="#7b4a32"/>
  <circle cx="178" cy="-70" r="6" fill="#fff"/>
  <path d="M178-74v4h3" fill="none"/>
}

view Bedroom() {
  <Window x={150} curtain="#9b8ac4"/>

  // A sampler, over the bed.
  <circle cx="78" cy="-94" r="13" fill="#c48a5c"/>
  <circle cx="78" cy="-94" r="10" fill="#fffaf0"/>
  <path d="M78-88q-9-6-5-10q3-2 5 2q2-4 5-2q4 4-5 10z" fill="#d9645f" stroke="none"/>
  <rect x="20" y="-26" width="100" height="15" rx="4" fill="#fff"/>
  <ellipse cx="36" cy="-32" rx="15" ry="8" fill="#fff"/>
  <Quilt/>
  <path d="M15 0v-60h6V0zM118 0v-40h6V0z" fill="#a9714b"/>
  <circle cx="18" cy="-63" r="4.5" fill="#f0c05a"/>
  <circle cx="121" cy="-43" r="4.5" fill="#f0c05a"/>

  // The chest of drawers, with a lamp.
  <path d="M162-38h44V0h-5v-4h-34v4h-5z" fill="#c48a5c"/>
  <path d="M167-33h34v10h-34zM167-19h34v10h-34z" fill="#dba877"/>
  <path d="M184-28h.1M184-14h.1M194-39v-11" stroke-width="3"/>
  <path d="M184-50l4-14h12l4 14z" fill="#fff3b8"/>
}

pub view Quilt() {
  <path d="M46-9v-22q4-9 20-8t34 3q16-6 17 8v19z" fill="#7d9bd0"/>
  <path d="M56-22l9-9 9 9-9 9zM74-22l9-9 9 9-9 9zM92-22l9-9 9 9-9 9z" fill="#dbe5f7" stroke="none"/>
}

view Tap(x: Int, y: Int) {
  <path d="M{x} {y}v-8a4 4 0 0 0-8 0" fill="none" stroke="#b9862b" stroke-width="3"/>
}

view Window(x: Int, curtain: Literal) {
  <g transform="translate({x} -112)">
    <rect x="-19" width="38" height="42" fill="#e8f6fa"/>
    <path d="M0 1v40M-18 21h36" stroke="#c9b08a" stroke-width="2"/>
    <rect x="-22" y="41" width="44" height="4" fill="#fffaf0"/>
    <path d="M-23-2h17q-1 18-12 26l2 15h-7zM23-2h-17q1 18 12 26l-2 15h7z" fill={curtain}/>
    <path d="M-26-2h52" stroke-width="2.5"/>
  </g>
}
