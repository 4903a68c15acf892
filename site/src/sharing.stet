// Copying a shift's result, with a link to its hotel.
import browser
import widgets/dialog
import widgets/toasts
import ./daily { Day }
import ./logbook { Score }
import ./words

// The clipboard is behind this port so that a test can have it refuse.
pub port Copier {
  write(text: Str) within 10m -> copied | refused
}

pub data BrowserCopier {}

pub BrowserCopier is Copier {
  fn write(self, text: Str) -> Copier.write {
    if await Clipboard.write(text) { :copied } else { :refused }
  }
}

// The text that the browser wouldn't copy, while it's on show.
var uncopied: Text? = none

action copy_result(day: Day, score: Score) {
  restart if running

  address = "{window.origin}{path()}?night={daily.date_of(day)}"
  text = "{words.boast(day, score)}\n{address}"
  if await Copier.write(text) is :copied {
    toasts.show("Copied.", kind: :success)
  } else {
    @uncopied = text
  }
}

fn path() -> Text { Window.address().cut('#').0.cut('?').0 }

pub view CopyButton(day: Day, score: Score) {
  <button class="small" on.click={copy_result(day, score)}>"Copy result"</button>
}

pub view CopyByHand() {
  text = @uncopied else return

  <dialog.Dialog class="by-hand" aria-label="Your result" on.close={@uncopied = none}>
    <p>"This browser wouldn't copy your result. Select it, and copy it yourself."</p>
    <textarea aria-label="Result to copy" readonly autofocus value={text}></textarea>
    <button on.click={@uncopied = none}>"Done"</button>
  </dialog.Dialog>
}
