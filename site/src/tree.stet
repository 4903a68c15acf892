// The best strategy as a tree, with any route of the player's laid over it. Floors go up, as they
// do in the hotel, and time goes across.
import ./hotel { Floor }
import ./night { Night }
import ./paths { Fork, Path, Stop }

// These are in the drawing's own units.
const row_height = 21
const top_margin = 40
const left_margin = 22
const label_width = 118
const tick_width = 60
const bubble_width = 24

// A number is clear of a bubble once their middles are this far apart.
const clearance = 22

data Frame { width: Int, floors: Int, minutes: Int }

fn Frame.x(self, minute: Int) -> Int {
  left_margin + minute * (@width - left_margin - label_width) / @minutes
}

fn Frame.y(self, floor: Int) -> Int { top_margin + (@floors - floor) * row_height }

// A line that leaves a stop vertically, and then runs along a floor until `minute`.
fn Frame.elbow(self, from: Stop?, floor: Int, minute: Int) -> Text {
  (x, y) = (@x(minute), @y(floor))
  start = from else return "M{@x(0)} {y}H{x}"
  "M{@x(start.minute)} {@y(start.floor)}V{y}H{x}"
}

// The whole of a path, which ends on the row of `last_floor`.
fn Frame.line(self, path: Path, last_floor: Int) -> Text {
  var line = ""
  for i, stop in path.stops {
    line.add(@elbow(path.stops.get(i - 1), stop.floor, stop.minute))
  }

  line + @elbow(path.stops.last(), last_floor, path.minutes)
}

// How far a fork's number has to move sideways, to be clear of the player's bubble on that floor.
// If the two are in the very same place, the player's stands for both.
fn Frame.sidestep(self, fork: Fork, yours: Path) -> Int {
  stop = yours.stops.first_where(stop => stop.floor == fork.floor) else return 0
  (x, cover) = (@x(fork.minute), @x(stop.minute))
  if x == cover or (x - cover).abs() >= clearance { return 0 }

  // It keeps to its own side, unless that would take it off the drawing or onto the labels.
  (left, right) = (cover - clearance, cover + clearance)
  if (x < cover and left >= bubble_width / 2) or right > @x(@minutes) {
    left - x
  } else {
    right - x
  }
}

// `best` has a path for each limit, and the one for `traced` is picked out.
pub view Tree(
  night: Night,
  best: [Path],
  traced: Floor,
  width: Int,
  label: Str,
  on.click_row: Floor,
) {
  floors = night.plan.hotel.floors
  frame = Frame { width, floors, minutes: max(night.dawn(), night.spent) }
  yours = paths.path_of(night.plan.hotel, night.trips)
  forks = paths.forks(best)
  on_route = best.get(traced)?.stops else []

  <svg class="tree" viewBox="0 0 {width} {frame.y(0) + 36}" role="img" aria-label={label}>
    <Axis frame={frame} target={night.plan.target()} dawn={night.dawn()}/>
    <YourLine frame={frame} path={yours}/>
    for limit, path in best key limit {
      <Leaf
        frame={frame}
        limit={limit}
        path={path}
        is_traced={limit == traced}
        on.click_row={on.click_row(Floor(limit))}
      />
    }
    for fork in forks {
      <path
        class="branch {fork.parent?.outcome.name else "first"}"
        data-floor={fork.floor}
        d={frame.elbow(fork.parent, fork.floor, fork.minute)}
      />
    }
    if best.get(traced) is some(path) { <path class="trace" d={frame.line(path, traced)}/> }
    for fork in forks {
      is_traced = on_route.any(stop => stop.floor == fork.floor)
      <Bubble
        class="fork"
        class.traced={is_traced}
        frame={frame}
        floor={fork.floor}
        minute={fork.minute}
        shift={frame.sidestep(fork, yours)}
      />
    }
    for stop in yours.stops {
      <Bubble class="stop" frame={frame} floor={stop.floor} minute={stop.minute}/>
    }
  </svg>
}

view YourLine(frame: Frame, path: Path) {
  last = path.stops.last() else return
  last_floor = if last.outcome == :died { last.floor - 1 } else { last.floor }

  <path class="your-line" d={frame.line(path, last_floor)}/>
}

// A bubble stays at its minute, and stretches to hold a number that's shifted.
view Bubble(frame: Frame, floor: Int, minute: Int, shift: Int = 0, ...g) {
  <g ... data-floor={floor} transform="translate({frame.x(minute)} {frame.y(floor)})">
    <rect
      x={min(shift, 0) - bubble_width / 2}
      y="-8.5"
      width={bubble_width + shift.abs()}
      height="17"
      rx="8.5"
    />
    <text x={shift}>"{floor}"</text>
  </g>
}

// Where the strategy ends for one limit, and that limit's label at the right.
view Leaf(frame: Frame, limit: Int, path: Path, is_traced: Bool, on.click_row) {
  last = path.stops.last() else return
  (x, y) = (frame.x(path.minutes), frame.y(limit))
  labels = frame.width - label_width + bubble_width / 2 + 2

  <g
    class="leaf"
    class.traced={is_traced}
    data-limit={limit}
    role="presentation"
    on.click={on.click_row()}
  >
    <rect class="lane" y={y - row_height / 2} width={frame.width} height={row_height} rx="4"/>
    <path class="leader" d="M{x} {y}H{labels - 4}"/>
    <path class="branch {last.outcome.name}" d={frame.elbow(last, limit, path.minutes)}/>
    <circle cx={x} cy={y} r="3.5"/>
    <text class="limit" x={labels} y={y}>"limit {limit}"</text>
    <text class="total" x={frame.width - 5} y={y}>"{path.minutes} min"</text>
  </g>
}

view Axis(frame: Frame, target: Int, dawn: Int) {
  bottom = frame.y(0) + 14
  most_steps = min(6, (frame.x(frame.minutes) - frame.x(0)) / tick_width)
  step = 60 * frame.minutes.ceil_div(60 * most_steps)

  <g class="axis">
    for tick in 0..=frame.minutes / step {
      x = frame.x(tick * step)
      <path d="M{x} 26V{bottom}"/>
      <text x={x} y={bottom + 16}>"{tick * step} min"</text>
    }
    <g class="target">
      <path d="M{frame.x(target)} 8V{bottom}"/>
      <text x={max(frame.x(target) - 5, 60)} y="18">"target {target}"</text>
    </g>
    <g class="dawn">
      <path d="M{frame.x(dawn)} 8V{bottom}"/>
      <text x={frame.x(dawn) + 5} y="18">"dawn {dawn}"</text>
    </g>
  </g>
}
