# The Long Door Hold

Hold a door for a distant stranger, and watch a plaza of three hundred people break into apologetic jogging, covered live as a major sport. Others think that the door is for them, and everyone who gets in feels obliged to hold another for somebody farther off. The page is a toy, in which you start the trouble and then enjoy the commentary, the replays and the records.

## Running it

It's written in Stet, whose pages are experimental, and it has been tried only in Chromium. It needs Node 22.15 or later, and its page tests need Chromium.

    stet run --watch                  # serves it, and prints the address
    stet prove --thorough             # proves the claims
    stet test --thorough --scripts    # runs the tests
    stet release                      # writes the site to site/dist

## A first game

1. Open the address with `?crowd=7` on the end, as in `http://127.0.0.1:8080/?crowd=7`.
2. Click the Grand Hotel's left door, in the middle of the picture. An attendant opens it.
3. Press D. He catches the eye of the farthest stranger, and a pack sets off.
4. While they're jogging, press W to blow the whistle, so that nobody has to pass it on.

When the door shuts, about half a minute later, a card comes up.

    Full time: chain 1
    1 hold · 29 jogs · 1.35 km · 25 wrong buildings
    Whistled
    Most put-upon: I. Chen, 71.8 m
    A new best chain!

The crowd keeps walking, so the jogs, the distances and the name depend on the moment at which you press D. These are for exactly one second after the page opens, and the rest of the card is the same at any time in the first minute.

Now start another hold and leave it alone for three minutes or so. Look in the lobbies for people behind newspapers, and click anybody to find out whose fault their jogging is.

## The rules

A *hold* is an open door whose holder has caught a *runner's* eye, so a door that's opened for nobody isn't one. The runner and everyone else who jogs for that door are its *pack*, and those who get in are *finishers*. A *stranger* is a runner whom you picked. A *chain* is a hold that you started, and all that came of it.

A rule that ends in **(proved)** holds at every step, whatever you do. The others are only tested.

### The controls

- D opens a random shut door, or picks the farthest stranger if an attendant is waiting. P sends in the pigeons, W blows the whistle, R replays the latest result, F follows your latest stranger and K pauses. Each has a button too.
- Escape does one thing a press. It leaves a replay, or else dismisses an attendant, or else closes the card, or else stops following, or else takes down the reason that a move was refused.
- A menu that has the focus, such as "Rows per page", keeps the keys until the focus moves on.
- You need a pointer to choose a particular door or person, and to zoom, which takes a pinch or Ctrl and the wheel.
- A click on a door always goes to the door. A click right on a person beats a near miss at a shut door, unless the picture is too small to aim at people.
- An address with `?crowd=` and a whole number of up to 18 digits always gets the same crowd, and any other gets a random one. The same crowd and the same moves play out the same, whatever you follow or watch.

### Holds

- You can open any shut door. **(proved)**
- A holder with no runner gives up after exactly 30 seconds if he's an attendant, or 5 if they're a finisher. Only an attendant can be sent away sooner, and only a finisher is stopped by the whistle. **(proved)**
- Nobody starts jogging without seeing a held door from where they stand. **(proved)**
- A person sees a door just if they're on the plaza, within 110 meters of it, and nothing hides it. The statue, the kiosk, the balloon seller, the duck and flying pigeons each count as a circle, which hides a door if the straight line to the doorway passes through it. This is exact to a millimeter. Nothing else hides one, not even people. **(proved)**
- While the runner is on the way, a hold ends as soon as something hides the door from them, and no sooner. The blame goes to a thing that hid it, and the whole pack is let off. **(proved)**
- Once the runner is in, nothing breaks the hold, and it ends when the last of the pack is in. Unless the eye contact breaks, every jogger carries on to the doorway and finds the door still held. **(proved)**
- The rest of the pack needs to see the door only as it sets off, so a few jog right through the balloon seller or the duck.
- Only joggers go faster than a walk, and nobody goes in or out except by a door. Those who never wanted the building wait in its lobby, spread along the window.

### Passing it on

- Everyone who gets in owes a door, unless their hold has had the whistle, and nobody else does. They owe it until they open a different door, their 30 seconds are up or the whistle is blown. **(proved)**
- Those 30 seconds include the time in the lobby, so only the nearer doors are in reach. A lone finisher gets a door whenever one next to theirs is free.
- A finisher's runner is farther off than the finisher's own jog, and than the round's distance. **(proved)**
- The rounds' distances are 10, 30, 55, 80 and 110 meters, and nobody can see beyond the last.
- Left alone, from any state, every door is shut and everyone is back to their errands within 5 minutes and 42 seconds of the plaza's time, and stays so. **(proved)**

### Your stranger's turn

- From the eye contact on, the other finishers leave a door for each stranger, unless all the shut ones in reach are left for strangers who get in no later. No stranger has two. None is left for anyone else, or for a stranger who has been cut off, let off or had their turn. **(proved)**
- The one that's left is the nearest shut door that they can reach, allowing for the longest wait in the lobby until they're in, and they walk to it before it opens. If you open it, another is left.
- Only you or another stranger can take that door. While a door is left for a stranger who has got in, only the whistle can let them off. **(proved)**
- After one hold on a calm plaza, with no more doors opened and no whistle, the stranger is either cut off or opens another door within 30 seconds of getting in. They may find no runner for it. **(proved)**
- In a busier game, a stranger may be let off if no door in reach comes free.
- Within five seconds of their opening it, a caption names them and says that it's now their turn. If they give up for want of a runner, a later caption says once, within five seconds, that they found nobody. That isn't said of anyone else. If the whistle shuts their door, it isn't said of them either, and a turn that wasn't yet announced gets no caption.
- While they look for a runner they have a name tag and the close-up, unless you're following someone. If several are looking, each has a tag, and the latest to open a door has the close-up.

### Chains

- Each hold that you start begins a chain. Any other joins the chain of the hold that its holder last jogged for, and each jog belongs to the hold at its door. None of that changes afterward. **(proved)**
- A chain's four figures are exactly the totals of its holds, whether ended or running. They count its holds, its jogs (cut off or not), the distance of those that reached the door, and how many of those reached the wrong building. **(proved)**
- A chain ends as soon as none of its holds is running and nobody is jogging for it, owes a door for it or has one open for it, and no sooner. So none is running on a calm plaza. Each ends once, and never changes afterward. **(proved)**
- Chains that end on the same step finish in the order of their numbers. A whistle is a step of its own, after the tick that it's blown on.
- The best chain has the most distance above zero, and a tie stays with the first to finish. A chain's most put-upon person has the most distance above zero in it, and a tie goes to the first to set off. **(proved)**
- The finished chains that are kept are the latest five, the best, and the whistled ones that have ended since you last started a hold. **(proved)**
- The page lists those and the running chains, each with a bracket whose ended holds can all be watched.
- The tally is for the featured hold's chain, or else the newest running one.
- A card gives the latest chain to end, with its figures and its most put-upon. It never stops the plaza, and choosing a stranger hides it. It stays until you close it, you start another hold or a newer card replaces it.

### The whistle

- It's available whenever a chain is running that hasn't had it, except during a replay.
- It applies to every chain and hold that's running, and to no others, so a hold that you start afterward begins an ordinary chain. **(proved)**
- Straight after it, nobody owes a door, no finisher has one open for nobody, and no door is left for a stranger. It moves nobody, and stops no jog, no hold that has a runner and no attendant. Whoever it lets off keeps their place in the lobby and their time for leaving. **(proved)**
- No new hold ever begins in a chain that has had it, and that chain runs only while one of its holds does. **(proved)**
- Such a hold's pack can still form, and its jogs count. The card comes as the last door shuts, and doesn't wait for anyone in a lobby.
- The chain's card says "Whistled". So does its line in the list, from the moment of the whistle. It can still be the best.

### Commentary

- A caption gets at least 1.5 seconds of the plaza's time, unless the whistle cuts in on a paused plaza or a stranger's news would be late.
- Four kinds of news are given once each, before anything else, and in this order: a stranger's turn, a chain's summing up, a stranger's finding nobody, and the whistle.
- The summing up goes with the card, so it waits while you choose a stranger. Its caption also gives the cut-off that ended the chain, and that chain's whistle if that's still news, though the whistle doesn't wait for it. Another race's news doesn't interrupt it, but a stranger's turn or your own move can.
- Finding nobody opens the caption for a turn or a summing up if one is due, and never costs either its caption. It gives a summing up that's on the air at least 3.5 seconds to be read. A summing up that has had to wait for it is still given if its card has gone.
- Running out of plaza and the return of peace come up as topics only when nobody is jogging. **(proved)**

### Results, records and replays

- Each hold gets exactly one result when it ends, with a number of its own, which says why the door really shut. Its recording runs from the eye contact to the shut door. The latest 100 are kept. **(proved)**
- A result lists exactly the jogs to that door in its recording, each once, with the runner first. Whoever counts as in was in the doorway at the time that it gives. **(proved)**
- Each record is the best figure above zero among all the results, even those no longer kept, and a tie stays with the earlier one. The two distance records count just the jogs that reached the door. **(proved)**
- Every record and result can be watched, whistled or not. A reload clears them and the chains, and the page says so.
- A replay goes through its result's own recording from the start, step for step, with every bystander, and doesn't end by itself before the last frame. **(proved)**
- The plaza waits during a replay, which ends on a freeze frame of one second. A replay hides the tally, the card and all that goes with following.
- With Auto replay on, a hold of yours whose runner tried in vain to wave it off is replayed two seconds after it ends, unless you're busy with another. That still happens if its chain ended before a whistle.
- No hold is replayed automatically once its chain has had the whistle, even one that ended before it. **(proved)**

### Pausing

- Starting, pausing, leaving or finishing a replay never changes whether the plaza is paused, and a paused plaza is given no time. A replay starts unpaused. **(proved)**
- The whistle works on a paused plaza and leaves it paused. Its caption replaces any other at once, also if you pause just after blowing it.
- A pause finishes the swing of every door that's shutting, so a paused plaza shows those shut unless somebody is going through.

### Following and the camera

- When no attendant is waiting, a click on a person follows them. They keep the close-up and a name tag, and a panel gives their jogs and whom to blame for the newest.
- Each jog is written down as it starts, and gets its outcome when it ends. Each person's latest five are kept, and the newest is the one that they're making or owe a door for, if there is one. The blame goes to its holder, and then to whoever was to blame for the holder's own jog. **(proved)**
- Someone who's away between errands is out of sight, and their tag waits where they left. Those in a lobby can be seen.
- The director has the camera at first, or Wide does if you prefer reduced motion. The director stays wide while someone has a name tag, unless they're jogging in the featured race. Your own camera can still leave them out.
- Whoever is working it, the camera tilts down if a door would be behind the card.
- No speech bubble covers another, a name tag or the runner's tag.

### Narrow windows

- From 320 px up, even beside a scroll bar, the page works without scrolling sideways. Every button, the card and each result's whole outcome can be seen, and the records' rows are even. A result on a phone is no more than 136 px tall.
- The round's name, the clock, "Embarrassment" and its count are whole and clear of each other, live and in a replay.

## Where the proofs stop

The proofs are about the game and what's recorded of it. It isn't proved that the code never panics or hangs, and that the coverage starts on a calm plaza is checked at run time. These things, which the proved rules lean on, are only tested:

- **The page shows what's proved.** That covers its controls and its clock, the words and figures made from a result or a chain, each caption's keeping to its topic, which result each Watch button plays, and a replay's pacing and that it ends. Tests check where the figures stand, and a few pixels of the doors, the tags and the track. The rest of the artwork was only looked at. A narrower window stands in for a scroll bar.
- **The map is right.** The proofs of seeing are given the doors, the obstacles, their widths, when the pigeons fly and where the plaza ends. They take it that no building is in the way, and that distances are measured correctly.
- **Things get going.** Tests check who can be picked, that packs form and that finishers catch an eye. The proofs would allow every finisher but your strangers to be let off.
- **The figures start from the right facts.** Those are whether a jogger wanted the building, which doors are in a stranger's reach, and how the other four records are worked out from a race.

Two slow models follow every step of busy games with and without whistles. One checks the chains' figures, causes, endings and list, and the other the captions about your strangers.

## The code

It's all in site/src.

- `rules/` is the plaza. It knows nothing of the broadcast, and the same steps always give the same plaza. The claims about the sport are in `plaza.stet`, `soundness.stet`, `courtesy.stet` and `sight.stet`.
- `broadcast/` watches it, and is proved not to change it. It has the races, tapes, records, chains, director and commentary, and no vars or views. Most of its claims start from `coverage.stet` and `ledger.stet`.
- `rules/proofs/` and `broadcast/proofs/` have lemmas, which a reader of the claims can skip.
- `paint/` draws on the canvas.
- The other files at the top are the page's state and views, and its tests, which are filed by subject. `viewing.tests` has their helpers, and `rehearsal.tests` runs a crowd first to find people who suit each test.

The page uses Stet's look, icons, shortcuts, data_table and gestures. It leaves out extra/zoomable, which scales finished markup, because the canvas is redrawn for each shot and the director shares the camera. It leaves out toasts, because the reason that a click was refused belongs in the prompt on the picture, and tooltips, because what's hovered on a canvas isn't an element. It leaves out extra/tree_view for the brackets, because that draws one indented column, with a row's buttons only under the pointer or the keys, and a bracket needs a column for each round and its Watch buttons in view. The card isn't a dialog or a toast, since it belongs on the picture, takes no focus and stays until it's closed. The desk is short enough to need no tabs.
