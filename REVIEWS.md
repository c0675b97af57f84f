# Reviews

## 2027-01-08, at f2bbc8c (the whistle)

**No bug was found.**

### What was tried

- **The built page in Chromium,** with real clicks and keys: the ticket's cases 1, 2 and 4, the whistle mid-race, paused and on 7 and 14 chains at once, the keys after a clicked button is disabled or removed, the bracket's link and Back, sorting, paging and Watch, and odd `?crowd=` values.
- **A session of random keys,** with 96 chains and over 100 holds, and then its layout at 22 widths from 320 to 2560 px. There were no errors, and the page never scrolled sideways.
- **450 random games through the rules,** with doors, pigeons and whistles. Each got calm, and nobody crossed a wall, jumped, got stuck or opened a door from afar. Each whistle was announced, and so was each stranger's turn that a whistle didn't stop. Every sixth result was replayed to its end.

### For the owner to decide

README.md or the ticket allows each of these, but a viewer may not expect it. Each begins with `?crowd=7`, and all but the first have Auto replay off.

1. **Auto replay takes the whistle's card away.** Play the ticket's case 2 with the page's own settings. The card is up for half a second, and then a replay hides it for 16 seconds, unless you press Escape. Should the whistle call that replay off?
2. **One whistle for several chains gives just one card, and can drop a chain unseen.** Pause, start a hold with D at each building's left door, from left to right, and resume. Press W at 27 seconds. Only chain 7 gets a card, though chain 1 is a new best. Chain 2 leaves the list at once with its bracket, so it's never seen as "Whistled". Should all that one whistle ends stay listed?
3. **A whistle during a race doesn't bring the card until that race is over.** Start case 1, and press W a second later. Another 13 people set off, and the card comes 25 seconds after the whistle. That follows from SPEC.md's rule that no holder can let go.
4. **On a paused plaza, the picture and the caption can contradict the whistle until Resume.** Pause case 1 at 146 seconds and press W. The page says "0 doors held", but the doors are still drawn open, which README.md doesn't mention. Pause it at 45 seconds instead, and the caption goes on saying that it's C. Haddad's turn, after they've been let off.

## 2027-01-08, at 8c891cb (a second look)

**No bug was found.** This review looked where the one above didn't.

### What was tried

All but the last are in the built page, in Chromium.

- **The ticket's other cases,** 3, 5, 6 and 7, which all came out as it says.
- **Replays against what was shown live,** in games with pigeons, whistles and more doors. The scoreboard and the head count agreed at all 808 moments compared, and 30 holds were watched twice, with the same pictures. In a session of 174 holds, each record's Watch played the right one.
- **Touch and the camera:** taps on four phone screens, upright and sideways, a pinch, Ctrl and the wheel, and a drag that's let go outside the picture. Also reduced motion, a frozen tab, Caps Lock, and the keys with the focus in a switch or a menu.
- **Forty minutes of play,** with 771 holds. Memory leveled off at 28 MB, and frames didn't get slower as it went on. Going in and out of a replay 200 times left no extra drawing loop running.
- **The layout with a desktop's scroll bar,** at about 120 widths from 320 to 1400 px, with 100 results and every bracket open. Also every caption of one whole game, read beside the head count.
- **140 lone holds through the rules,** in which no stranger was let off, and 1,918 flights of the pigeons. They only missed a runner who was within 1.3 seconds of the door.

### For the owner to decide

The four above are still open. These are smaller.

1. **After D, the stranger's turn often comes to nothing.** D picks the farthest stranger, who then needs someone farther off still. Of the 124 who got in, 56 found nobody. Open `?crowd=7`, and after one second click the Dentist's right door and press D. At 40 seconds the caption says that it's M. Patel's turn, but they never get a hold in the bracket, and no caption says why. README.md allows this. Should the commentators say that nobody was found?
2. **The keys do nothing while a menu of the results has the focus.** Put the focus in "Rows per page", and scroll back up to the picture. W and K are ignored until the focus moves, though the whistle's button is enabled. The same goes for "Sort by" in a narrow window. That's usual for a menu, but here it's out of sight.
3. **Two small things don't quite fit at 320 px.** On a phone, the heading "Embarrassment" runs into its count, as in "11 of 44 in". In a desktop window with a scroll bar, the results lose 3 px of each Watch button, and can be scrolled sideways by that much. The button can still be read.
