# The Long Door Hold

Hold a door for a distant stranger, and watch a plaza of three hundred people break into apologetic jogging, covered live as a major sport.

Click a door, and then someone absurdly far away. The rest takes about three minutes and is out of your hands, though you can open more doors, or send in the pigeons. Look in the lobbies for people behind newspapers. Every record and result under the picture can be watched again. The buttons and the keys (D, P, R, K and Escape) need no pointer, and a pinch or Ctrl and the wheel zooms in.

It's written in Stet, whose pages are experimental, and it has been tried only in Chromium. It needs Node 22.15 or later, and its page tests need Chromium.

    stet run --watch                  # serves it, and prints the address
    stet prove --thorough             # proves the claims
    stet test --thorough --scripts    # runs the tests
    stet release                      # writes the site to site/dist

## Where the brief was open

- **A holder with no runner can give up.** An attendant waits 30 seconds, and a finisher 5. Otherwise one click would keep the plaza from ever recovering.
- **"Farther off" means farther than the finisher's own jog.** Each round also has a distance to beat: 10, 30, 55, 80 and 110 meters. Nobody can see farther than the last, so the chain ends.
- **A finisher who has found no free door after 30 seconds is let off.** There are only 14 doors.
- **Eye contact is between the holder and the intended runner.** The statue, the kiosk, the balloon seller, the duck and flying pigeons block it, and people don't. If it breaks, the whole pack is let off. Once the runner is in, the holder waits for the rest.
- **The plaza waits during a replay.** Records and the latest 100 results last until the page is reloaded.

## What's proved

These hold at every step, whatever the viewer does. The claims are in `rules/plaza.stet`, `rules/soundness.stet` and `broadcast/tape.stet`, and they cover calls that don't panic.

- Nobody starts jogging without seeing a held door from where they stand.
- No holder who has a runner lets go until that runner arrives or something comes between them.
- A jogger carries on until they're in the doorway with the door still held, unless the eye contact breaks.
- Left alone, from any state, every door is shut and everyone is back to their errands within 5 minutes and 42 seconds of the plaza's time, and stays so.
- A tape plays back to exactly the plaza that it recorded, step for step, with every bystander.

## What's only tested

- The geometry of seeing. The proofs use the same `can_see` and `hides` as the code.
- That packs form, that finishers hold another door for somebody farther off, and that those in the wrong building wait inside and leave by the door.
- That each result has the right tape, runners, distances and times, and that each record is the best of them. One step of that is proved: a record changes hands just when a race that's submitted for it beats it.
- The page itself: clicks, keys, the camera, the scoreboard, the captions' facts and the replay's pacing. Tests check where the figures stand, and a few pixels of the doors and the track. The rest of the artwork was only looked at.

## The code

It's all in site/src.

- `rules/` is the plaza. It knows nothing of the broadcast, and the same steps always give the same plaza.
- `broadcast/` watches it, and has the races, tapes, records, director and commentary. It has no vars or views either.
- `paint/` draws on the canvas.
- The files at the top are the page's state and views.

The page uses Stet's look, icons, shortcuts, data_table and gestures. It leaves out extra/zoomable, which scales finished markup, because the canvas is redrawn for each shot and the director shares the camera. It leaves out toasts, because the reason that a click was refused belongs in the prompt on the picture, and tooltips, because what's hovered on a canvas isn't an element. The desk is short enough to need no tabs.
