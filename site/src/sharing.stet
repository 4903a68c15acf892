// Copying a shift's result with a link to its hotel, and opening such a link.
import browser
import router
import widgets/dialog
import widgets/toasts
import ./daily { Day }
import ./logbook { Score }
import ./today
import ./words

// The clipboard is behind this port so that a test can have it refuse.
pub port Copier {
  write(text: Str) within 10m -> copied | refused
}

pub data BrowserCopier {}

pub BrowserCopier is Copier {
  fn write(self, text: Str) -> Copier.write {
    if await Clipboard.write(text) { :copied } else { :refused }
  }
}

// The text that the browser wouldn't copy, while it's on show.
var uncopied: Text? = none

action copy_result(day: Day, score: Score) {
  restart if running

  address = "{window.origin}{path()}?night={daily.date_of(day)}"
  text = "{words.boast(day, score)}\n{address}"
  if await Copier.write(text) is :copied {
    toasts.show("Copied.", kind: :success)
  } else {
    @uncopied = text
  }
}

// The date that the page's address asks for. If that can't be opened, the player is told why. It's
// taken out of the address, so a reload does nothing more.
pub fn take_link() -> Day? {
  text = try router.query("night")
  router.replace(Href.on_this_site(path()) else "?")
  reason = match daily.read_link(text, today.day) {
    :open(day) => return day
    :unreadable => "its date can't be read"
    :too_early => "there are no hotels before {daily.first_date}"
    :in_future => "{text} is still in the future here"
  }

  toasts.show("That link can't be opened: {reason}.", kind: :warning, duration: 0s)
  none
}

fn path() -> Text { Window.address().cut('#').0.cut('?').0 }

pub view CopyButton(day: Day, score: Score) {
  <button class="small" on.click={copy_result(day, score)}>"Copy result"</button>
}

pub view CopyByHand() {
  text = @uncopied else return

  <dialog.Dialog class="by-hand" aria-label="Your result" on.close={@uncopied = none}>
    <p>"This browser wouldn't copy your result. Select it, and copy it yourself."</p>
    <textarea aria-label="Result to copy" readonly autofocus value={text}></textarea>
    <button on.click={@uncopied = none}>"Done"</button>
  </dialog.Dialog>
}
