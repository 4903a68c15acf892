// After the night: the player's route beside the best strategy.
import ./hindsight { Lesson }
import ./hotel { Floor }
import ./night { Night }
import ./options_chart { OptionsChart }
import ./paths
import ./session
import ./tracer { Tracer }
import ./trip_log { TripLog }
import ./words

pub view Review(night: Night) {
  <section class="review" id="review" tabindex="-1" aria-label="Your route and the best strategy">
    <Strategy night={night}/>
    <YourNight night={night}/>
  </section>
}

view Strategy(night: Night) {
  var traced: Floor = night.position.lowest
  live best = paths.best_paths(night)

  <article class="strategy">
    <h2>"The best strategy"</h2>
    <Tracer night={night} best={@best} traced={edit @traced} is_played={true}/>
  </article>
}

view YourNight(night: Night) {
  live lessons = hindsight.lessons(night)
  var shown = hindsight.costliest(hindsight.lessons(night))

  <article>
    <h2>"Your night"</h2>
    if @lessons.get(@shown - 1) is some(lesson) {
      <p class="muted">"Pick a trip to see how its floor compares with the others."</p>
      <TripLog lessons={@lessons} shown={edit @shown}/>
      <LessonCard night={night} lesson={lesson}/>
    } else {
      <p class="muted">"You never left the desk, so there's no route to compare."</p>
    }
  </article>
}

fn play_from(trip_number: Int) {
  session.rewind_to(trip_number)
  Window.scroll_to("stage")
  Window.focus("test")
}

view LessonCard(night: Night, lesson: Lesson) {
  <div class="lesson">
    <h3>"Trip {lesson.number}: why floor {lesson.best_floor}?"</h3>
    <p class="moral" role="status">{words.moral(lesson)}</p>
    <OptionsChart lesson={lesson} target={night.plan.target()} dawn={night.dawn()}/>
    <p class="caption">
      "The dots show when the night would end, with perfect play afterward, if the card "
      <span class="survived">"survives"</span>" or "<span class="died">"dies"</span>
      " on that floor. The hotel always picks the later one."
      if lesson.options.any(option => option.if_died is none) {
        " A cross means that a death there would leave you with no cards and no answer."
      }
    </p>
    <button on.click={play_from(lesson.number)}>"Play again from trip {lesson.number}"</button>
  </div>
}
