# Reviews

## 2027-01-08, at f2bbc8c (the whistle)

**No bug was found.**

### What was tried

- **The built page in Chromium,** with real clicks and keys: the ticket's cases 1, 2 and 4, the whistle mid-race, paused and on 7 and 14 chains at once, the keys after a clicked button is disabled or removed, the bracket's link and Back, sorting, paging and Watch, and odd `?crowd=` values.
- **A session of random keys,** with 96 chains and over 100 holds, and then its layout at 22 widths from 320 to 2560 px. There were no errors, and the page never scrolled sideways.
- **450 random games through the rules,** with doors, pigeons and whistles. Each got calm, and nobody crossed a wall, jumped, got stuck or opened a door from afar. Each whistle was announced, and so was each stranger's turn that a whistle didn't stop. Every sixth result was replayed to its end.

### For the owner to decide

README.md or the ticket allows each of these, but a viewer may not expect it. Each begins with `?crowd=7`, and all but the first have Auto replay off.

1. **Auto replay takes the whistle's card away.** Play the ticket's case 2 with the page's own settings. The card is up for half a second, and then a replay hides it for 16 seconds, unless you press Escape. Should the whistle call that replay off?
2. **One whistle for several chains gives just one card, and can drop a chain unseen.** Pause, start a hold with D at each building's left door, from left to right, and resume. Press W at 27 seconds. Only chain 7 gets a card, though chain 1 is a new best. Chain 2 leaves the list at once with its bracket, so it's never seen as "Whistled". Should all that one whistle ends stay listed?
3. **A whistle during a race doesn't bring the card until that race is over.** Start case 1, and press W a second later. Another 13 people set off, and the card comes 25 seconds after the whistle. That follows from SPEC.md's rule that no holder can let go.
4. **On a paused plaza, the picture and the caption can contradict the whistle until Resume.** Pause case 1 at 146 seconds and press W. The page says "0 doors held", but the doors are still drawn open, which README.md doesn't mention. Pause it at 45 seconds instead, and the caption goes on saying that it's C. Haddad's turn, after they've been let off.
