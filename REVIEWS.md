# Reviews

## 2027-01-09, at 43b9efe

One small bug, and no wrong figure. A design below is given as floors, cards, minutes a trip, minutes a floor and minutes at the desk.

### What I tried

All of it was on the built page, in Chromium.

- A separately written solver agreed with the trees of 264 designs, the extremes among them, and with the logs and verdicts of 120 random nights.
- Shifts across midnight, a clock that jumps ahead, four time zones with other calendars, and thirteen odd links.
- Two tabs that ride at the same moment, a frozen tab, full storage, and a saved night that's cut short.
- Double clicks and taps on buttons that close or move things, a held Enter, keys and Escape in dialogs, and widths from 320 to 1920 pixels.

### Bugs

**1. On a phone, scrolling past the tree changes the traced limit.** This is minor, and nothing saved is lost.

- Input: on a touch screen of 390 by 760, open Hotels, press "Show the best strategy", and set 40, 3, 20, 1, 10. Pick "If the limit is 2". Its row is off the screen, so swipe up three times to reach it.
- Right answer: limit 2 is still traced. The player only scrolled, and the ticket has them trace a limit and keep it while they try the sliders.
- What it did: the second swipe traced limit 31, and the third limit 13, the rows where the finger came down. Going back is the same: in The Grand's design, tap limit 5's row and swipe back toward the sliders, and limit 21 is traced. In the review of a perfect night in The Grand, one swipe changed the player's own limit 20 to 15.

### For the owner to decide

README.md names each of these gaps. I tried them, and they could hurt a player.

1. **One nudge of a slider gives away tonight's hotel.** On 2027-01-09, press "Play tonight's hotel", open Hotels and show the best strategy. The sliders are already on 21, 3, 28, 1, 14, and the tree is held back. Move the desk to 15, and the tree gives 10, 15, 18, 16, 17. Playing that logs "★★★ 238 min". By my solver, that same nudge earns three stars on 336 of 2027's 365 dates, and two on the rest. Doubling every charge, to 21, 3, 56, 2, 28, gives that route too. Is holding back only the exact hotel enough?
2. **Tomorrow's tree can be read today.** At 23:59 on 2027-01-09, the design 29, 3, 35, 2, 26 showed 14, 20, 23, 25, 24. Seconds later, those floors earned 2027-01-10 three stars. The player has to know the formulas, which are in README.md.
3. **With full storage, a hint costs the shift and isn't given.** Make a trip in tonight's hotel, fill the storage, and press Hint and "Take the hint". No hint shows, but the result is "took a hint", and it's kept if a later save works. The only notice is the general one that changes couldn't be saved. In the same state, a shift that was won with three stars was back at its first trip after a reload.
4. **A damaged night takes the whole logbook with it.** With the saved night cut short by hand, the page opened on The Grand with no results, no streak and today's try back. The old text is kept in storage, but the page can't bring it back. I found no way for the page itself to do that damage.
