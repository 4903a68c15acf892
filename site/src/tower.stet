// The hotel, drawn with what's known of each floor. A click picks a floor, and another tests it.
// To a screen reader it is one picture, since controls.stet has the same moves as real controls.
import ./hotel { Floor }
import ./position { Position }
import ./session
import ./words

// These are in the drawing's own units, which run down from the top.
const lobby_top = 756
const tallest_stack = 660
const window_lefts = [158, 186, 214, 286, 314, 342]

type Light = safe | unknown | deadly

fn light_on(floor: Int, position: Position) -> Light {
  if floor <= position.lowest {
    :safe
  } else if floor <= position.highest {
    :unknown
  } else {
    :deadly
  }
}

live story = min(46, tallest_stack / session.hotel.floors)

fn top_of(floor: Int) -> Int { lobby_top - floor * @story }

fn middle_of(floor: Int) -> Int {
  if floor == 0 { lobby_top + 42 } else { top_of(floor) + @story / 2 }
}

fn press(floor: Floor) {
  if floor == session.chosen {
    session.ride()
  } else if session.position.allows(floor) {
    session.choose(floor)
  }
}

pub view Tower() {
  roof = top_of(session.hotel.floors)

  <svg
    class="tower"
    viewBox="90 0 410 820"
    preserveAspectRatio="xMidYMax"
    role="img"
    aria-label="The hotel and its elevator"
  >
    <Roof top={roof}/>
    <rect class="wall" x="120" y={roof} width="280" height={lobby_top - roof}/>
    <path
      class="fluting"
      d="M150 {roof}V{lobby_top}M370 {roof}V{lobby_top}M380 {roof}V{lobby_top}M390 {roof}V{lobby_top}"
    />
    <Lobby/>
    <rect class="shaft" x="244" y={roof} width="32" height={812 - roof}/>
    for floor in 1..=session.hotel.floors { <Story floor={floor}/> }
    <Elevator roof={roof}/>
    for i, trip in session.night.trips key i {
      <g class="tag {trip.outcome.name}" transform="translate(406 {middle_of(trip.floor)})">
        <path d="M0 0l7-8h75v16h-75z"/>
        <text x="12">"{words.mark(trip.outcome)} {trip.outcome.name}"</text>
      </g>
    }
    if session.night.can_test(session.chosen) and not session.is_riding { <Pointer/> }
    if session.night.ending() is some(:found(limit)) {
      <g class="plaque" transform="translate(404 {middle_of(limit)})"><Flag label="The limit"/></g>
    }
  </svg>
}

view Story(floor: Floor) {
  top = top_of(floor)

  <g
    class="story {light_on(floor, session.position).name}"
    class.chosen={floor == session.chosen and not session.is_over}
    class.odd={floor % 2 == 1}
    class.open={session.night.can_test(floor)}
    data-floor={floor}
    role="presentation"
    on.click={press(floor)}
  >
    <rect class="band" x="118" y={top} width="284" height={@story}/>
    <text x="135" y={middle_of(floor)}>"{floor}"</text>
    for left in window_lefts {
      <rect
        class="window"
        class.curtained={(floor * 7 + left) % 5 == 0}
        x={left}
        y={top + @story / 4}
        width="20"
        height={@story - @story / 4 * 2}
        rx="1.5"
      />
    }
  </g>
}

view Pointer() {
  <g
    class="pointer"
    role="presentation"
    style.translate="404px {middle_of(session.chosen)}px"
    on.click={session.ride()}
  >
    <Flag label="Test {session.chosen}"/>
  </g>
}

view Flag(label: Str) {
  <g class="flag">
    <path d="M0 0l10-12h76a4 4 0 0 1 4 4v16a4 4 0 0 1-4 4h-76z"/>
    <text x="48">{label}</text>
  </g>
}

view Elevator(roof: Int) {
  y = middle_of(session.elevator)

  <g class="elevator">
    <path class="cable" d="M260 {roof}V812"/>
    <g class="cab" data-floor={session.elevator} style.translate="260px {y}px">
      <rect x="-14" y="-14" width="28" height="28" rx="3"/>
      <path class="uniform" d="M-8 13v-4a8 6 0 0 1 16 0v4zM-4.5-10h9v4.5h-9z"/>
      <circle class="face" cy="-1.5" r="4.5"/>
    </g>
  </g>
}

view Roof(top: Int) {
  <g transform="translate(260 {top})">
    <path
      class="wall"
      d="M-146 0v-8h42v-14h32v-32h40v-10h20v-8l12-18 12 18v8h20v10h40v32h32v14h42v8z"
    />
    <text class="neon" x="3" y="-22">"HOTEL"</text>
    <circle class="beacon" cy="-90" r="2.5"/>
  </g>
}

view Lobby() {
  <g transform="translate(0 {lobby_top})">
    <path class="wall" d="M108 64V8h-8V0h320v8h-8v56z"/>
    <path
      class="glow"
      d="M134 56V30q0-14 14-14h72q14 0 14 14v26zM286 56V30q0-14 14-14h72q14 0 14 14v26z"
    />
    <path class="furniture" d="M148 56V42h-4v-3h80v3h-4v14zM154 39a5 5 0 0 1 10 0z"/>
    <path
      class="furniture"
      d="M298 56V44h4v-5h36v5h4v12zM358 56l-2-9h6l-10-14 11 8 2-15 2 15 11-8-10 14h6l-2 9z"
    />
    <text class="desk-sign" x="184" y="53">"DESK"</text>
  </g>
}
