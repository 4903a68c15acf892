# Reviews

## 2027-01-09, at 43b9efe

One small bug, and no wrong figure. A design below is given as floors, cards, minutes a trip, minutes a floor and minutes at the desk.

### What I tried

All of it was on the built page, in Chromium.

- A separately written solver agreed with the trees of 264 designs, the extremes among them, and with the logs and verdicts of 120 random nights.
- Shifts across midnight, a clock that jumps ahead, four time zones with other calendars, and thirteen odd links.
- Two tabs that ride at the same moment, a frozen tab, full storage, and a saved night that's cut short.
- Double clicks and taps on buttons that close or move things, a held Enter, keys and Escape in dialogs, and widths from 320 to 1920 pixels.

### Bugs

**1. On a phone, scrolling past the tree changes the traced limit.** This is minor, and nothing saved is lost.

- Input: on a touch screen of 390 by 760, open Hotels, press "Show the best strategy", and set 40, 3, 20, 1, 10. Pick "If the limit is 2". Its row is off the screen, so swipe up three times to reach it.
- Right answer: limit 2 is still traced. The player only scrolled, and the ticket has them trace a limit and keep it while they try the sliders.
- What it did: the second swipe traced limit 31, and the third limit 13, the rows where the finger came down. Going back is the same: in The Grand's design, tap limit 5's row and swipe back toward the sliders, and limit 21 is traced. In the review of a perfect night in The Grand, one swipe changed the player's own limit 20 to 15.

### For the owner to decide

README.md names each of these gaps. I tried them, and they could hurt a player.

1. **One nudge of a slider gives away tonight's hotel.** On 2027-01-09, press "Play tonight's hotel", open Hotels and show the best strategy. The sliders are already on 21, 3, 28, 1, 14, and the tree is held back. Move the desk to 15, and the tree gives 10, 15, 18, 16, 17. Playing that logs "★★★ 238 min". By my solver, that same nudge earns three stars on 336 of 2027's 365 dates, and two on the rest. Doubling every charge, to 21, 3, 56, 2, 28, gives that route too. Is holding back only the exact hotel enough?
2. **Tomorrow's tree can be read today.** At 23:59 on 2027-01-09, the design 29, 3, 35, 2, 26 showed 14, 20, 23, 25, 24. Seconds later, those floors earned 2027-01-10 three stars. The player has to know the formulas, which are in README.md.
3. **With full storage, a hint costs the shift and isn't given.** Make a trip in tonight's hotel, fill the storage, and press Hint and "Take the hint". No hint shows, but the result is "took a hint", and it's kept if a later save works. The only notice is the general one that changes couldn't be saved. In the same state, a shift that was won with three stars was back at its first trip after a reload.
4. **A damaged night takes the whole logbook with it.** With the saved night cut short by hand, the page opened on The Grand with no results, no streak and today's try back. The old text is kept in storage, but the page can't bring it back. I found no way for the page itself to do that damage.

## 2027-01-09, second review, at a51865d

Three small bugs, all in what's shown. None loses saved data, and I found no figure that's worked out wrongly. The code hasn't changed since the review above, so its findings stand.

### What I tried

All of it was on the released page, in headless Chromium, where the review above hadn't looked.

- About 1,850 random steps in two tabs, with reloads, against a separately written model. It agreed on the clock, cards, windows, slider, prices and stars, on 63 hints, on the dots of 209 trips' charts, and on going back to each of those trips.
- A mouse's whole path between controls, zooming and then changing the design, taps on the tower's thinnest floors, a phone on its side, and keys with modifiers or after the focus is lost.
- Back and Forward after playing in another tab or opening a link, storage that's blocked or cleared in mid-shift, a tab left open on an earlier version, and going back to such a version.
- Copying with no clipboard API, which notes the sound plays, three other browser languages, and high-contrast mode.

### Bugs

**1. With a mouse, a limit that's picked from the list doesn't stay traced.** The review above saw a limit lost by a swipe. This needs no touch or scroll, and it breaks the ticket's case 2.

- Input: in a window of 1280 by 800 on a 1920 by 1080 screen, open Hotels, show the best strategy, and set 10, 2, 10, 1, 5. Open the list, which drops over the tree, and pick "If the limit is 5". Move the mouse from that entry up to Cards, and set it to 3. (My driver can't click inside the list, so I picked the entry by keys and then moved the mouse from its place.)
- Right answer: as case 2 says, "limit 5 is still traced: 5 ✓, 7 ✕, 6 ✕ and 66 min".
- What it did: the mouse's first move traced limit 7, and by the slider it was limit 10: 5 ✓, 7 ✓, 8 ✓, 9 ✓, 10 ✓ and 60 min. Clicking limit 5's row doesn't hold it either. Going straight from there to the slider traced limit 10, and going to "Zoom in" traced limit 0.

**2. In high-contrast mode, a one-star night shows three stars, and so do hotels that were never played.**

- Input: turn on forced colors, as Windows' contrast themes do. I used Chromium's emulation, both dark and light. In The Grand, test 16, 22, 18, 20 and 19, and name floor 18. Then open Hotels.
- Right answer: one star in the verdict, since the night is 26 minutes over the target, and none for the other five hotels.
- What it did: the verdict showed ★★★, all solid and in one color, and so did each of the five hotels. The saved stars and the screen reader's label were right.

**3. In high-contrast mode, some text can't be read.**

- Input: as in bug 2. With the dark theme, open Hotels. With the light one, win The Grand by 16, 22, 18, 19, 20 and 21, and look at the tree.
- Right answer: the current hotel's name, and the traced limit with its minutes, can be read.
- What it did: "The Grand" and its blurb were black on dark blue. On the tree, "limit 20" and "226 min" were white on white, and the other limits' labels were nearly so.

### For the owner to decide

README.md names both of these gaps.

1. **Going back to a version without a logbook loses it, with no warning.** I won 2027-01-09's shift, served 02cccb2 at the same address, pressed "Start over", and served today's version again. The result was gone, and the try was back. The old text is kept in storage, but the page can't bring it back. A tab that's merely left open on that version does no harm: its saves are refused, and it says so.
2. **A device that sleeps past midnight wakes with tonight's tree on show.** With the tree of 29, 3, 35, 2, 26 open, I moved the clock on to 2027-01-10. The tree stayed for 23 seconds, which is long enough to note its route. This adds little to the second gap of the review above.
