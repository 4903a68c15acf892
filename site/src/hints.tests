import random
import test_tabs { BrowserTab, css, open_tab, wait }
import ./helpers {
  figures, guess, is_advising, is_warning, logged, narration, night_text, open_tonight, pick, place,
  ride_to, save_night, save_unheard, win,
}
import ./samples { grand, perfect_route, tonights_route }

with test_tabs

const no_hint = "No hint was given, because this device can't save. Your night still counts."

test "following the hints meets the target, but earns no stars" {
  set_time_limit(2m)
  tab = open_tab("/")
  for _ in 0..6 {
    tab.click("Hint")
    expect tab.has_text(css(".narration"), "You can still be done in 226 minutes.")
    tab.click(css("#test"))
    wait(2s)
    expect not is_advising(tab)
  }

  tab.reload()
  tab.click("Name floor 20 as the limit")
  expect figures(tab)[0] == "226 min" and tab.count(css(".rating")) == 0
  tab.click("Hotels")
  expect tab.count(css(".rating")) == 6 and tab.count(css(".earned")) == 0
}

test "a hint says so when even perfect play would be too late" {
  tab = open_tab("/")
  ride_to(tab, [30])
  tab.click("Hint")
  expect narration(tab)
    == "The day porter's note says to try floor 9. But even perfect play takes 332 minutes now, which is too late."

  expect place(tab) == "The Grand · practice"
  tab.click("Start over")
  tab.click("Give it up")
  expect place(tab) == "The Grand"
}

test "a hint for the floor that's already picked makes the night practice" {
  set_time_limit(2m)
  tab = open_tab("/")
  tab.type("Floor", "16")
  tab.click("Hint")
  expect tab.has_text(css(".narration"), "The day porter's note says to try floor 16.")
  expect place(tab) == "The Grand · practice"
  win(tab, perfect_route, 20)
  expect tab.texts(css(".verdict h2")) == ["A perfect night"] and tab.count(css(".rating")) == 0
  expect tab.stored(:local, "records") is none
}

test "whichever floor is picked, a hint is answered and the night is saved as practice" {
  set_time_limit(3m)
  (trips, lowest, highest) = each((0, 0, 30), (1, 16, 30), (2, 16, 21), (5, 20, 21))
  floors = perfect_route[..trips]
  tab = open_tab("/")
  for picked in lowest..=highest {
    save_night(tab, grand, floors)
    tab.type("Floor", "{picked}")
    if picked % 2 == 0 { tab.click("Hint") } else { tab.press("h") }
    expect tab.has_text(css(".narration"), "says to try floor {perfect_route[trips]}.")
    expect tab.stored(:local, "night") == night_text(grand, floors, is_practice: true)
  }
}

test "a hint in one tab makes the night practice in the other, even during its ride" {
  set_time_limit(2m)
  (first, second) = (open_tab("/"), open_tab("/"))
  save_night(first, grand, perfect_route[..5])
  second.reload()
  first.click("Test floor 21")
  wait(300ms)
  second.click("Hint")
  wait(2s)
  win(first, [21], 20)
  expect place(first) == "The Grand · practice"
  expect first.count(css(".rating")) == 0 and first.stored(:local, "records") is none
}

test "a hint isn't left on show when another tab starts a night that counts" {
  (first, second) = (open_tab("/"), open_tab("/"))
  first.click("Hint")
  expect is_advising(first)
  second.click("Start over")
  expect not is_advising(first)
  expect place(first) == "The Grand" and first.is_visible("Test floor 15")
}

test "a hint stays on show when another floor is picked, but not after a reload" {
  set_time_limit(2m)
  tab = open_tab("/")
  ride_to(tab, [16])
  tab.click("Hint")
  tab.click("One floor up")
  expect tab.is_visible("Test floor 23")
  expect narration(tab)
    == "The day porter's note says to try floor 22. You can still be done in 226 minutes."

  tab.reload()
  expect narration(tab).starts_with("Card 1 survived on floor 16.") and not is_advising(tab)
  expect place(tab) == "The Grand · practice"
  win(tab, [22, 18, 19, 20, 21], 20)
  expect tab.texts(css(".verdict > small"))
    == ["This was practice. Do it without hints or going back to earn the stars."]
}

test "a hint in an earlier date's hotel asks nothing, and leaves today its try" {
  set_time_limit(2m)
  tab = open_tab("/")
  pick(tab, "2027-02-28")
  ride_to(tab, [11])
  tab.click("Hint")
  expect tab.count(css("dialog")) == 0 and narration(tab).contains("says to try floor 4.")

  win(tab, [4, 7, 8, 9, 10], 9)
  expect tab.texts(css(".verdict h2")) == ["A perfect night"] and figures(tab)[0] == "290 min"
  expect tab.texts(css(".verdict > small")) == [
    "This was practice. A dated hotel gives stars only for its one shift, played without hints.",
  ]

  tab.click("Try again")
  expect place(tab) == "2027-02-28 · practice"
  expect tab.texts(css(".offer")) == ["Play tonight's hotel 2027-03-01 · one try"]
}

test "a hint that would cost the shift asks first" {
  set_time_limit(2m)
  tab = open_tonight()
  tab.click("Hint")
  expect is_warning(tab)
  tab.click("Keep playing")
  expect not is_advising(tab) and place(tab) == "2027-03-01 · shift"
  expect logged(tab)[0] == "not played"

  ride_to(tab, [15])
  tab.press("h")
  expect is_warning(tab) and not is_advising(tab)
  tab.click("Take the hint")
  expect tab.has_text(css(".narration"), "says to try floor 21.")
  expect place(tab) == "2027-03-01 · practice" and logged(tab)[0] == "☆☆☆ took a hint"

  // There's nothing more to lose.
  ride_to(tab, [21])
  tab.click("Hint")
  expect is_advising(tab)
  tab.click("Start over")
  expect not is_warning(tab)
  tab.click("Keep playing")
  win(tab, [17, 16], 15)
  expect tab.count(css(".earned")) == 0 and tab.has_text(css(".verdict"), "☆☆☆ took a hint")
  tab.reload()
  expect logged(tab) == ["☆☆☆ took a hint", "Streak 0 · best 0"]
}

test "with no hint to give, the key asks nothing and costs nothing" {
  tab = open_tonight()
  ride_to(tab, tonights_route)
  tab.press("h")
  expect not is_warning(tab) and place(tab) == "2027-03-01 · shift"
}

test "a hint is dropped if another tab moves on while it's being confirmed" {
  (first, second) = (open_tonight(), open_tab("/"))
  first.click("Hint")
  ride_to(second, [15])
  first.click("Take the hint")
  expect not is_advising(first) and place(first) == "2027-03-01 · shift"
}

test "a hint isn't answered if a reload would bring the night back as one that counts" {
  tab = open_tab("/")
  ride_to(tab, [16])
  tab.set_storage_full(true)
  tab.click("Hint")
  expect not is_advising(tab) and tab.is_visible("Test floor 23")
  expect tab.is_visible(no_hint)

  tab.set_storage_full(false)
  tab.click("Hint")
  expect is_advising(tab)
  tab.reload()
  expect place(tab) == "The Grand · practice"
}

test "a night earns its stars after two hints are held back" {
  set_time_limit(2m)
  tab = open_tab("/")
  ride_to(tab, [16])
  tab.set_storage_full(true)
  for _ in 0..2 {
    tab.click("Hint")
    expect place(tab) == "The Grand" and tab.is_visible(no_hint)
    expect not is_advising(tab) and tab.is_visible("Test floor 23")
  }

  tab.set_storage_full(false)
  ride_to(tab, [22])
  expect not tab.screen().contains("No hint")
  win(tab, [18, 19, 20, 21], 20)
  tab.reload()
  tab.click("Hotels")
  expect tab.name_of(css(".venue[aria-label='The Grand'] .rating")) == "3 of 3 stars"
}

test "the page says that no hint was given until the night is given up, whatever floor is picked" {
  tab = open_tab("/")
  ride_to(tab, [16])
  tab.set_storage_full(true)
  tab.click("Hint")
  tab.click("One floor up")
  expect tab.is_visible("Test floor 24") and narration(tab) == no_hint
  tab.click("Start over")
  tab.click("Keep playing")
  expect narration(tab) == no_hint

  tab.set_storage_full(false)
  tab.click("Start over")
  tab.click("Give it up")
  expect narration(tab).starts_with("Pick a floor to test.") and place(tab) == "The Grand"
}

test "a hint that's held back in a practice night doesn't say that it counts" {
  tab = open_tab("/")
  ride_to(tab, [30, 29, 5])
  tab.set_storage_full(true)
  tab.click("Play again from trip 3")
  tab.click("Hint")
  expect narration(tab) == "No hint was given, because this device can't save."
  expect place(tab) == "The Grand · practice"
}

test "a hint that's held back keeps a result that this tab hadn't heard of" {
  (elsewhere, tab) = (open_tab("/", browser: "phone"), open_tab("/"))
  pick(elsewhere, "Tonight's hotel")
  guess(elsewhere)
  pick(elsewhere, "The Grand")
  for it in [elsewhere, tab] { ride_to(it, [16]) }
  save_unheard(tab, elsewhere.stored(:local, "night"))
  tab.set_storage_full(true)
  tab.click("Hint")
  expect tab.is_visible(no_hint)
  tab.set_storage_full(false)
  ride_to(tab, [22])
  tab.reload()
  expect logged(tab)[0] == "☆☆☆ guessed" and tab.texts(css(".piece")) == ["16", "22"]
}

test "after a hint is held back, two tabs still play one night" {
  (first, second) = (open_tab("/"), open_tab("/"))
  ride_to(first, [16])
  first.set_storage_full(true)
  first.click("Hint")
  expect first.is_visible(no_hint) and place(second) == "The Grand"
  first.set_storage_full(false)
  ride_to(second, [22])
  expect first.texts(css(".piece")) == ["16", "22"]
  ride_to(first, [18])
  expect second.texts(css(".piece")) == ["16", "22", "18"] and place(second) == "The Grand"
}

// Makes a trip in tonight's hotel, and agrees to a hint while storage is full.
fn refused_a_hint() -> BrowserTab {
  tab = open_tonight()
  ride_to(tab, [15])
  tab.set_storage_full(true)
  tab.click("Hint")
  tab.click("Take the hint")
  expect place(tab) == "2027-03-01 · shift" and figures(tab)[0] == "70 min"
  expect logged(tab)[0] == "under way" and tab.is_visible("Test floor 23")
  expect tab.is_visible(no_hint) and not is_advising(tab)
  tab.set_storage_full(false)
  tab
}

test "a shift goes on after a hint is held back" {
  set_time_limit(2m)
  tab = refused_a_hint()
  win(tab, [21, 17, 16], 15)
  expect logged(tab)[0] == "★★★ 487 min"
  tab.reload()
  expect logged(tab)[0] == "★★★ 487 min"
}

test "a hint that was held back asks again, and costs the shift once it's given" {
  tab = refused_a_hint()
  tab.click("Hint")
  expect is_warning(tab)
  tab.click("Take the hint")
  expect tab.has_text(css(".narration"), "says to try floor 21.")
  expect not tab.screen().contains("No hint")
  expect place(tab) == "2027-03-01 · practice" and logged(tab)[0] == "☆☆☆ took a hint"
  tab.reload()
  expect place(tab) == "2027-03-01 · practice" and logged(tab)[0] == "☆☆☆ took a hint"
}

test "whenever storage fills up, no trip of a hinted night comes back in one that counts" {
  set_time_limit(2m)

  // Storage is full from just before this step, if there is one.
  (full_from, is_hinted_early) = (each(0..4), each(false, true))
  tab = open_tab("/")
  if is_hinted_early { tab.click("Hint") }
  for step in 0..3 {
    if step == full_from { tab.set_storage_full(true) }
    if step < 2 { ride_to(tab, [perfect_route[step]]) } else { tab.click("Hint") }
  }

  is_answered = is_advising(tab)
  tab.reload()
  counts_again = tab.count(css(".piece")) > 0 and place(tab) == "The Grand"
  expect is_answered == not counts_again
}

// How far a night has gone along its best route, and whether a hint was shown in it.
data Progress { trips: Int = 0, is_hinted: Bool = false }

type Happening = trip | hint | fill | free | reload

test "however storage comes and goes, asking for a hint costs the stars just when it's shown" {
  set_time_limit(3m)
  (is_tonight, seed) = (each(false, true), each(0..6))
  (route, limit) = if is_tonight { (tonights_route, 15) } else { (perfect_route, 20) }
  tab = open_tab("/")
  if is_tonight { pick(tab, "Tonight's hotel") }

  // Most of the series begin where a hint would be held back.
  var rng = random.new(if is_tonight { seed + 6 } else { seed })
  var series: List<Happening> = if seed < 4 { [:trip, :fill] } else { [] }
  for _ in 0..8 {
    series.push([Happening.trip, :trip, :hint, :hint, :hint, :fill, :free, :reload][rng.below(8)])
  }

  var shown = Progress {}, kept = Progress {}, is_full = false
  for happening in series {
    match happening {
      :trip => if shown.trips + 1 < route.size {
        ride_to(tab, [route[shown.trips]])
        shown.trips += 1
        if not is_full { kept = shown }
      }
      :hint => {
        before = (tab.texts(css(".status-board, .controls")), logged(tab))
        tab.click("Hint")
        if is_tonight and not shown.is_hinted { tab.click("Take the hint") }
        is_held_back = is_full and kept.trips > 0 and not kept.is_hinted
        expect is_advising(tab) == not is_held_back
        if is_held_back {
          expect (tab.texts(css(".status-board, .controls")), logged(tab)) == before
        } else {
          shown.is_hinted = true
          if not is_full { kept = shown }
        }

        expect tab.screen().contains(no_hint) == is_held_back
      }
      :fill => is_full = true
      :free => is_full = false
      :reload => {
        tab.reload()
        shown = kept
      }
    }

    tab.set_storage_full(is_full)
    expect place(tab).ends_with("practice") == shown.is_hinted
  }

  tab.set_storage_full(false)
  win(tab, route[shown.trips..], limit)
  tab.reload()
  expect tab.count(css(".verdict .earned")) == if shown.is_hinted { 0 } else { 3 }
  if is_tonight {
    expect logged(tab)[0] == if shown.is_hinted { "☆☆☆ took a hint" } else { "★★★ 487 min" }
  }
}
