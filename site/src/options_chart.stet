// Every floor that the player could have tested on one trip, and when the night would have ended.
import ./hindsight { Lesson, Option }

// These are in the drawing's own units.
const chart_width = 440
const axis_width = 66
const plot_top = 34
const plot_height = 160
const label_height = 17

data Scales { first_floor: Int, floor_count: Int, earliest: Int, latest: Int }

fn scales_for(options: [Option], target: Int, dawn: Int) -> Scales {
  var earliest = target, latest = dawn
  for option in options {
    for minute in [option.if_survived, option.if_died else option.if_survived] {
      (earliest, latest) = (min(earliest, minute), max(latest, minute))
    }
  }

  Scales { first_floor: options.first()?.floor else 1, floor_count: options.size, earliest, latest }
}

// The middle of a floor's column.
fn Scales.x(self, floor: Int) -> Int {
  axis_width
    + (2 * (floor - @first_floor) + 1) * (chart_width - axis_width - 10) / (2 * @floor_count)
}

fn Scales.y(self, minute: Int) -> Int {
  plot_top + (@latest - minute) * plot_height / (@latest - @earliest)
}

pub view OptionsChart(lesson: Lesson, target: Int, dawn: Int) {
  scales = scales_for(lesson.options, target, dawn)

  // In a long night the two lines nearly meet, so the dawn's label moves up to make room.
  target_label_y = scales.y(target) + 8
  dawn_label_y = min(scales.y(dawn) - 1, target_label_y - label_height)

  <svg
    class="options"
    viewBox="0 0 {chart_width} {plot_top + plot_height + 48}"
    role="img"
    aria-label="When the night would end, for each floor that trip {lesson.number} could have tested"
  >
    <Level class="target" y={scales.y(target)} label="target {target}" label_y={target_label_y}/>
    <Level class="dawn" y={scales.y(dawn)} label="dawn {dawn}" label_y={dawn_label_y}/>
    <Callout
      class="best"
      x={scales.x(lesson.best_floor)}
      y={plot_top + plot_height + 42}
      label="best"
    />
    <Callout class="you" x={scales.x(lesson.trip.floor)} y={11} label="you"/>
    for option in lesson.options { <Column option={option} scales={scales}/> }
  </svg>
}

view Level(y: Int, label: Str, label_y: Int, ...g) {
  <g ...>
    <path d="M{axis_width} {y}H{chart_width}"/>
    <text y={label_y}>{label}</text>
  </g>
}

view Callout(x: Int, y: Int, label: Str, ...g) {
  <g ... transform="translate({x} 0)">
    <rect x="-7" y="16" width="14" height={plot_top + plot_height + 13} rx="5"/>
    <text y={y}>{label}</text>
  </g>
}

// The later of a floor's two endings is the one that the hotel picks, so the other is faint.
view Column(option: Option, scales: Scales) {
  dies = (option.if_died else option.if_survived) >= option.if_survived

  <g class="option" data-floor={option.floor} transform="translate({scales.x(option.floor)} 0)">
    <circle class="survived" class.picked={not dies} cy={scales.y(option.if_survived)} r="4"/>
    if option.if_died is some(minute) {
      <circle class="died" class.picked={dies} cy={scales.y(minute)} r="4"/>
    } else {
      <text class="stranded" y="28">"✕"</text>
    }
    if scales.floor_count <= 20 or option.floor % 2 == 0 {
      <text class="floor" y={plot_top + plot_height + 23}>"{option.floor}"</text>
    }
  </g>
}
