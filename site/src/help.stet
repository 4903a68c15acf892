// The dialog that explains the game.
import widgets/dialog
import widgets/shortcuts
import ./hotel { Hotel }
import ./keys
import ./night { grace }
import ./words

pub view Help(hotel: Hotel, on.close) {
  <dialog.Dialog class="help" aria-label="How to play" on.close={on.close()}>
    <h2 tabindex="-1" autofocus>"How to play"</h2>
    <p>
      <strong>"There's a limit. "</strong>
      "Key cards survive on that floor and below it, and die on every floor above. "
      "It could be anything from 0, the lobby, to {hotel.floors}."
    </p>
    <p>
      <strong>"Every test takes time. "</strong>
      "A trip costs {words.minutes(hotel.per_trip)}, and {hotel.per_floor} more for each floor that you travel. "
      "If the card survives, you go on from there. If it dies, it's gone for good, and you ride "
      "down and spend {words.minutes(hotel.per_return)} at the desk."
    </p>
    <p>
      <strong>"The hotel is against you. "</strong>
      "It never contradicts itself, but it hasn't settled on a limit. "
      "Each time, it gives whichever answer leaves you more to do. There's no such thing as luck here."
    </p>
    <p>
      <strong>"Name the limit before dawn. "</strong>
      "The target is the best that anyone can do, and dawn comes {grace} minutes later. "
      "Meet the target for three stars, or come within {grace / 2} minutes for two. "
      "A night with a hint is practice, and earns none."
    </p>
    <p>
      <strong>"Tonight's hotel gives you one try. "</strong>
      "Each date has its own, the same for everyone. Your first trip, hint or guess there begins that "
      "date's shift, however late you finish it. A hint or giving up leaves it with no stars. "
      "Later nights there are practice, and so are earlier dates."
    </p>
    <p>
      <strong>"The logbook keeps your results. "</strong>
      "It's under Hotels. Your streak counts the dates in a row with a star, up to today, or to "
      "yesterday until today has a result. Copy result gives a line and a link that give away no floor."
    </p>
    <p>
      <strong>"Ask “what if?” "</strong>
      "Under Hotels, “Show the best strategy” draws the tree for any hotel that you design, without "
      "starting it, though tonight's has to wait until your try is over."
    </p>
    <shortcuts.Sheet class="wide-only" commands={keys.commands}/>
    <button class="primary" on.click={on.close()}>"To the elevator"</button>
  </dialog.Dialog>
}
