# The Long Door Hold

Hold a door for a distant stranger, and watch a plaza of three hundred people break into apologetic jogging, covered live as a major sport.

Click a door, and then someone absurdly far away. The rest takes about three minutes, unless you blow the whistle. Meanwhile you can open more doors, or send in the pigeons. Look in the lobbies for people behind newspapers. Click anybody to find out whose fault their jogging is. Each hold that you start begins a chain, with a distance to beat and a bracket under the picture. Every record, result and ended hold there can be watched again. The buttons and the keys (D, P, W, R, F, K and Escape) need no pointer, and a pinch or Ctrl and the wheel zooms in.

It's written in Stet, whose pages are experimental, and it has been tried only in Chromium. It needs Node 22.15 or later, and its page tests need Chromium.

    stet run --watch                  # serves it, and prints the address
    stet prove --thorough             # proves the claims
    stet test --thorough --scripts    # runs the tests
    stet release                      # writes the site to site/dist

## The owner's rules

- **The viewer's stranger gets a turn.** After one hold on a calm plaza, with no more doors opened and no whistle, they're either cut off or go on to hold a door within their 30 seconds. The other finishers leave one for them. Within five seconds of their opening it, a caption names them and says that it's now their turn.
- **In a busier game, each stranger whom the viewer picked gets the same courtesy,** but may be let off if no door in reach comes free. Nobody is turned away from a door that they've opened, and the viewer can open any shut door. No door is left for a stranger who has been cut off, let off or had their turn.
- **If a stranger gives up for want of a runner,** a later caption names them within five seconds, once, and says that they found nobody. It costs no turn or summing up its caption. It isn't said of anyone else, or of a stranger whose door the whistle shut.
- **A paused plaza stays paused until the viewer resumes it.** A replay plays at once, and pausing during one pauses only that replay.
- **The commentators start on the finalists' running out of plaza only when nobody is jogging.**
- **From 320 px up,** each result's whole outcome and its Watch button can be seen without scrolling sideways, and the records' rows are even. The round's name, the clock, "Embarrassment" and its count are whole and clear of each other, live and in a replay. All of that holds beside a scroll bar too.
- **Those who wait in a lobby spread along its window,** and no speech bubble covers another or the runner's tag.
- **Records and the latest 100 results last only until a reload,** and the page says so.
- **The pack needs to see the door only as it sets off.** So a few in each game jog right through the balloon seller or the duck.
- **Choosing a particular door or person needs a pointer, and so does zooming.** D takes a random door and the farthest stranger.

### Chains and following

- **Every hold and every jog belongs to exactly one chain,** the one that really caused it. The viewer's holds begin chains, and any other joins that of the jog which its holder is repaying. A door opened for nobody isn't a hold.
- **A chain's figures are exactly its totals:** its holds, its jogs (cut off or not), the distance of those that reached the door, and how many of those reached the wrong building.
- **Every chain ends exactly once, and never changes afterward.** It ends as soon as none of its holds is running, and nobody owes a door for it or has one open for it.
- **The same crowd and the same holds play out the same,** whatever the viewer follows or watches.
- **The tally** is for the featured hold's chain, or else the newest running one.
- **The card at full time** names whoever has the most distance, and a tie goes to the first to set off. The best chain has the most distance above zero, and a tie stays with the first to finish. The card never stops the plaza or hides a door. It stays until it's closed, another hold is started or a newer card replaces it.
- **Each running chain, the latest five to finish and the best have a bracket,** whose ended holds can all be watched, until a reload. So does a whistled one, for as long as it's listed.
- **A click on a person follows them when no attendant is waiting,** and F follows the latest stranger. They keep the close-up and a name tag, and a panel gives their five latest jogs and the holders to blame for the newest.
- **A stranger whose turn it is gets the close-up and a tag** while they look for a runner, unless someone else is being followed.
- **A replay hides** the tally, the card and all that goes with following. Choosing a stranger hides the card.
- **Escape does one thing a press.** It leaves a replay, or else dismisses an attendant, or else closes the card, or else stops following.
- **All of this works from 320 px up,** without scrolling sideways, and a result on a phone is no more than 136 px tall.

### The whistle

- **It calls time on every chain that's running,** at any point in the game. No new hold ever begins in a chain that has had it, and that chain still ends exactly once.
- **Whoever owes a door for such a chain is let off,** the viewer's stranger included, and a finisher who has a door open for nobody shuts it.
- **Anyone in a lobby still comes out by its door,** in their own time. The card doesn't wait for them.
- **The chain keeps its figures, and can be the best.** Its card and its line in the list say "Whistled", and the commentators announce the whistle.
- **The chain stays in the list, with its bracket,** until the viewer starts a hold after it has ended. From then on it's kept only if it's among the latest five or is the best.
- **None of the chain's holds gets an automatic replay,** whether that ended before the whistle or after. R and Watch still play it.
- **An attendant who's waiting stays there,** and a hold that's started afterward begins an ordinary chain.
- **It's available whenever a chain is running that hasn't had it,** except during a replay. It works on a paused plaza, and leaves it paused. Its button fits from 320 px up.
- **A paused plaza shows the whistle at once.** The doors that it shuts are drawn shut, unless somebody is going through, and its caption replaces any other, however new. Nobody moves.
- **A game without the whistle plays out as if there were none.**

## Where the brief was open

- **A holder with no runner can give up.** An attendant waits 30 seconds, and a finisher 5. Otherwise one click would keep the plaza from ever recovering.
- **"Farther off" means farther than the finisher's own jog.** Each round also has a distance to beat: 10, 30, 55, 80 and 110 meters. Nobody can see farther than the last, so the chain ends.
- **A finisher who hasn't reached a free door after 30 seconds is let off.** That includes their time in the lobby, so only the doors near their own are in reach.
- **A door is left for the viewer's stranger from the eye contact on.** It's the nearest shut one that they can reach, allowing for the longest wait in the lobby until they're in. If the viewer opens it, another is left. When there aren't enough, whoever is in sooner comes first.
- **Eye contact is between the holder and the intended runner.** It's judged along the line from the runner to the doorway, though the holder stands to one side. The statue, the kiosk, the balloon seller, the duck and flying pigeons block it, and people don't. If it breaks, the whole pack is let off. Once the runner is in, the holder waits for the rest.
- **The whistle doesn't stop a hold that has a runner,** since no holder can let go until their runner arrives or the eye contact breaks. That hold runs its course, its pack can still form, and its jogs count. Those who get in owe nothing, and no door is left for the stranger. The chain is listed as running and whistled until its last door shuts, and the card comes on that tick.
- **The whistle is announced as any news is,** once the caption before has had 1.5 seconds of the plaza's time, or as soon as the plaza is paused. It shares a caption with the summing up if that's ready, and doesn't wait for it. A stranger whose door it shuts before their turn was announced gets no caption.
- **A pause finishes the swing of every door that's shutting,** whether or not the whistle shut it.
- **A chain that ended before the whistle hasn't had it,** so it keeps its automatic replay, which hides any card for a while.
- **The plaza waits during a replay,** which ends on a freeze frame of one second.
- **The summing up** waits, as any caption does, until the one before has had 1.5 seconds, and also while choosing hides the card. If a cut-off ends a chain, one caption gives both. Another race's news doesn't interrupt it, though a stranger's turn or the viewer's own move can.
- **The news that strangers found nobody** opens the caption for a turn or a summing up, if one is due. It gives a summing up that's already on the air at least 3.5 seconds to be read. A summing up that has had to wait for it is still given if its card has gone meanwhile.
- **Chains that end on the same tick** finish in the order of their numbers, so the card is the later one's. So do those that one whistle ends, which comes after the tick that it's blown on.
- **The camera tilts down** if a door would be behind the card, whoever is working it.
- **The director stays wide while someone has a name tag,** unless they're jogging in the featured race. The viewer's own camera can still leave them out. If several strangers are looking at once, each has a tag, and the latest to open a door has the close-up.
- **Someone is out of sight** while they're away between errands, and their tag waits where they left. Those in a lobby can be seen.
- **A click right on a person beats a near miss at a shut door,** except where the picture is too small to aim at people. The door itself always wins.

## What's proved

These hold at every step, whatever the viewer does. They're about the game's rules and what's recorded of it, and how the page shows those is only tested. It isn't proved that the code never panics or hangs.

**The sport** (`rules/plaza.stet` and `rules/soundness.stet`)

- Nobody starts jogging without seeing a held door from where they stand.
- While a runner is on the way, their hold ends as soon as something hides the door from them, and no sooner. The blame goes to a thing that hid it. The whole pack is then let off.
- Once the runner is in, nothing breaks the hold, and it ends when the last of the pack is in.
- A jogger carries on until they're in the doorway with the door still held, unless the eye contact breaks.
- Everyone who gets in owes a door, unless their hold has had the whistle, and nobody else does. They owe it until they open a different door, their 30 seconds are up or the whistle is blown.
- Any runner that a finisher catches is farther off than the finisher's own jog, and than the round's distance.
- A holder with no runner gives up after exactly 5 seconds, or 30 for an attendant. Only an attendant can be sent away sooner, and only a finisher is stopped by the whistle.
- Left alone, from any state, every door is shut and everyone is back to their errands within 5 minutes and 42 seconds of the plaza's time, and stays so.

**The viewer's strangers** (`rules/plaza.stet` and `rules/courtesy.stet`)

- After one hold on a calm plaza, with no more doors opened and no whistle, the stranger is either cut off or opens another door within 30 seconds of getting in. They may find no runner for it.
- In any game, a door is left for each stranger who's waiting for a turn, unless all the shut ones in their reach are left for strangers who get in no later.
- Only the viewer or another of the viewer's strangers can take that door. While a door is left for a stranger who has got in, only the whistle can let them off.
- No door is left for anyone else, or for a stranger who has been cut off, let off or had their turn. No stranger has two left for them. The viewer can open any shut door.

Which doors are in a stranger's reach is only tested. So is that the door left for them is one of those, and that they've walked to it before it opens.

**Pausing and commentary** (`broadcast/transport.stet` and `broadcast/cues.stet`)

- Starting, pausing, leaving or finishing a replay never changes whether the plaza is paused, and a paused plaza is given no time. A replay starts unpaused. That the page's controls and clock go by this is only tested.
- Running out of plaza and the return of peace come up as topics only when nobody is jogging. That the captions keep to their topics is only tested.

**Seeing** (`rules/sight.stet`)

- A person sees a door if they're on the plaza, within 110 meters of it, and nothing hides it. Otherwise they don't.
- The statue, the kiosk, the balloon seller, the duck and the pigeons each count as a circle, which hides a door if the straight line to the door passes through it. Nothing else hides one. This is exact to a millimeter, anywhere on the plaza.

**Replays and records** (`coverage.stet`, `evidence.stet`, `records.stet`, `tape.stet` and `replay.stet`, in `broadcast/`)

- Each hold gets exactly one result, when it ends, with a number of its own. Its recording runs from the eye contact to the shut door, and the result says why the door really shut.
- A result lists exactly the jogs to that door in its recording, each once, with the intended runner first. Whoever counts as in was in the doorway at the time that it gives.
- The results that are kept are the latest 100.
- Each record is the best figure above zero among all the results, even those no longer kept, and a tie stays with the earlier one. The two distance records count just the jogs that reached the door.
- A replay plays its result's own recording from the start, and doesn't end by itself before the last frame. It goes through exactly what happened, step for step, with every bystander.

**Chains** (`coverage.stet`, `lineage.stet`, `ledger.stet`, `diary.stet`, `chain.stet` and `archive.stet`, in `broadcast/`)

- Each jog is written down as it starts, under the hold that's running at its door, and gets its outcome when it ends. Each person's latest five are kept, and the newest is the one that they're making or owe a door for, if there is one.
- A hold of the viewer's begins a new chain. Any other joins the chain of the hold that its holder last jogged for. The blame goes to its holder, and then to those who were to blame for that earlier hold. None of that changes afterward.
- A chain's four figures are exactly the totals of its own holds, whether ended or running. Whether a jogger wanted the building, which decides the count of wrong buildings, is only tested.
- A chain ends as soon as none of its holds is running, and nobody is jogging for it, owes a door for it or has one open for it, and no sooner. So none is running on a calm plaza. Each ends once, and never changes afterward.
- The most put-upon has the most distance in the chain, and a tie goes to the first to set off. Nobody is named if no one has any distance.
- The finished chains that are kept are the latest five, the best and the whistled ones that have ended since the viewer's last hold began. The best has the most distance above zero, and a tie stays with the first to finish.
- Keeping the chains changes nothing in the plaza. That following and watching don't either is only tested.

**The whistle** (`rules/plaza.stet`, `studio.stet`, and `coverage.stet`, `director.stet` and `ledger.stet` in `broadcast/`)

- No new hold ever begins in a chain that has had it. All that's proved of chains above still holds, so that chain ends once, with its exact figures, and can be the best.
- It applies to every chain and hold that's running when it's blown, and to no others. So a chain that begins afterward is an ordinary one.
- Straight after it, nobody owes a door, no finisher has one open for nobody, and no door is left for a stranger. It moves nobody, and stops no jog, no hold that has a runner and no attendant.
- A chain that has had it runs only while one of its holds does.
- The passing of time never starts a replay of that chain's holds. That other chains do get their automatic replays is only tested.
- That chain stays in the list, with all its holds, until the viewer starts a hold after its end. That the page draws that list, with its brackets, is only tested.
- Whoever it lets off keeps their lobby spot and their time for leaving. That they walk out by the door is only tested.

## What's only tested

- The map that the proofs of seeing are given: where the doors and obstacles are, how wide each obstacle is, when the pigeons fly and where the plaza ends. Also that no building is ever in the way, and the measuring of a distance in centimeters.
- That things get going: who can be picked, that packs form, that a lone finisher gets to hold a door whenever one next to theirs is free, and that they catch an eye. The proofs would allow every finisher but the viewer's strangers to be let off.
- How bodies move: that only joggers go faster than a walk, that those in the wrong building wait inside, spread along the window, and that nobody goes in or out except by a door.
- The five distances to beat, and how the other four records' figures are worked out from a race.
- The words and figures made from a result: its row, the scoreboard during its replay, and the captions' facts. Also the captions for a stranger's turn and for their finding nobody, which a slow model checks after every step of busy games.
- What's shown of a chain: which one the tally has, the card and when it's up, the summing up, the list and the brackets. Also that no door is behind the card, and all of following: who has the close-up and a tag, the panel, and the order of Escape. A slow model checks the chains' figures, causes, endings and list after every step of four busy games, each with and without whistles.
- When the whistle is available, its captions, what a paused plaza shows of it, and that the card and the list say "Whistled". That a game without it plays as before is tested by the figures of two whole games.
- The page itself: clicks, keys, the camera, which result each Watch button plays, the replay's pacing and that it ends, the layout at each width, and that speech bubbles keep clear. A narrower window stands in for a scroll bar. Tests check where the figures stand, and a few pixels of the doors and the track. The rest of the artwork was only looked at.

That the coverage starts on a calm plaza is checked at run time.

## The code

It's all in site/src.

- `rules/` is the plaza. It knows nothing of the broadcast, and the same steps always give the same plaza.
- `broadcast/` watches it, and has the races, tapes, records, chains, director and commentary. It has no vars or views either.
- `paint/` draws on the canvas.
- The files at the top are the page's state and views.
- `rules/proofs/` and `broadcast/proofs/` have lemmas, which a reader of the claims can skip.

An address with `?crowd=7`, or another whole number of up to 18 digits, always gets the same crowd. The page tests name one, and `rehearsal.tests` runs it first to find people who suit each test, so they don't depend on where anybody happens to walk.

The page uses Stet's look, icons, shortcuts, data_table and gestures. It leaves out extra/zoomable, which scales finished markup, because the canvas is redrawn for each shot and the director shares the camera. It leaves out toasts, because the reason that a click was refused belongs in the prompt on the picture, and tooltips, because what's hovered on a canvas isn't an element. It leaves out extra/tree_view for the brackets, because that draws one indented column, with a row's buttons only under the pointer or the keys, and a bracket needs a column for each round and its Watch buttons in view. The card isn't a dialog or a toast, since it belongs on the picture, takes no focus and stays until it's closed. The desk is short enough to need no tabs.
