// The best strategy's tree, with the controls to trace a limit and to zoom.
import extra/zoomable { Zoomable }
import ./hotel { Floor }
import ./night { Night }
import ./paths { Path }
import ./row_picker { RowPicker }
import ./tree { Tree }
import ./words

var window_width = Window.size().0

task follow_window {
  loop {
    await Window.wait_for(["resize"])
    @window_width = Window.size().0
  }
}

// A night that wasn't played has no route to mention.
pub view Tracer(night: Night, best: [Path], edit traced: Floor, is_played: Bool) {
  <p class="muted">
    "Read it from the left. Each bubble is a floor to test, and whatever the limit is, "
    "no branch runs past the target."
  </p>
  <div class="tracer">
    <LimitList floors={night.plan.hotel.floors} traced={edit @traced}/>
    if best.get(@traced) is some(path) { <Steps path={path}/> }
  </div>
  <Legend is_played={is_played}/>
  <FramedTree night={night} best={best} traced={edit @traced} is_played={is_played}/>
}

view LimitList(floors: Int, edit traced: Floor) {
  <select aria-label="Limit to trace" value={Int(@traced)} on.change={@traced = Floor(value)}>
    for limit in 0..=floors {
      <option value={limit}>"If the limit is {limit}"</option>
    }
  </select>
}

view Steps(path: Path) {
  <ol class="steps" aria-label="The best route to that limit">
    for stop in path.stops {
      <li class={stop.outcome.name}>"{stop.floor} {words.mark(stop.outcome)}"</li>
    }
    <li>"{path.minutes} min"</li>
  </ol>
}

view Legend(is_played: Bool) {
  <ul class="legend">
    <li class="survived">"Up if the card survives"</li>
    <li class="died">"Down if it dies"</li>
    if is_played { <li class="yours">"Your route"</li> }
  </ul>
}

view FramedTree(night: Night, best: [Path], edit traced: Floor, is_played: Bool) {
  var picker = RowPicker()

  <Zoomable
    label="The strategy tree"
    role="presentation"
    on.click={@traced = @picker.click_frame(event, @traced)}
  >
    // A narrow window gets a narrower drawing, so that its text doesn't shrink.
    <Tree
      night={night}
      best={best}
      traced={@traced}
      width={@window_width.clamp(440, 720)}
      label="The best strategy as a tree{if is_played { ", with your route over it" } else { "" }}"
      on.click_row={@picker.click_row(value)}
    />
  </Zoomable>
}
