// The last hotel that the player designed and started, as it's kept in the browser.
import storage
import ./hotel { Hotel }

live saved = storage.slot<Hotel?>("design", none)

pub live latest = @saved.value

pub fn remember(design: Hotel) { @saved.set(design) }
