# Reviews

## 2027-01-08, of 1d20f4f

I read the rules, the claims and the page, and played the built site in Chromium. Times are from "Jump in".

**These went as they should:**

- Calling by key, held Enter and a held finger, a call in a giggle, a mouse let go off the cloth, and the keys after each way out of the book.
- Twenty minutes of scripted play, with 550 calls and 13 ribbons, four of them for crossings. Each of the 679 ropes that came underfoot was judged once, and the boat's line was on the border first. All 77,631 saved changes of land matched a line just chanted, by a separate model of the atlas. No held direction waited over 4 s, and a reload kept the place and the dare.
- Two tabs, starting afresh in one of them, the Back button, and a storage quota that ran out and was lifted.
- A save of 20,000 squares, which loads in 1.2 s and is erased in 2.1 s.

### Bugs

I found none in the rules, and none that loses progress.

**1. "Start afresh" forgets nothing for good if the saved land couldn't be read.**

- Input: win ribbon 1 with a run of 3. Reload with IndexedDB failing, by the first fault in test/unread_land.py. In the book, choose "Start afresh" and "Forget it all". Reload with no fault.
- Right answer: fresh land, dare 1, no ribbons, 2 swatches and a best run of 0, as the dialog and README.md promise. Or else the page should say that it couldn't forget them. Its warning says only that this land won't be kept.
- What it did: the book showed 0 ribbons, 2 swatches and dare 1, as if it had worked. After the reload the old land, the ribbon, dare 2, all 4 swatches and the best run of 3 were back.
- Killing the browser 2 s after an ordinary "Forget it all" has a like result. The land was fresh, but the goat, the ribbon, dare 2, the swatches and the best run came back.

**2. On a short upright phone, "Now!" hides the pointer, and the card hides the girls' faces.**

- Input: a fresh game at 375 by 553 or 360 by 560, as on a small phone with the browser's bars showing. Jump in.
- Right answer: the pointer and the faces show. The ticket names three other sizes, but the pointer is how a player finds a flag on any screen.
- What it did: the button covered more than half of the pointer, including its tip, and the card covered both faces down to the mouth. At 360 by 640 the button only clips the pointer's rim.

**3. "New swatch" notices cover "Hop!" on an upright phone.**

- Input: a fresh game at 360 by 700. Call at once, hop at 0.3 s, hold east until 1.1 s, and call again.
- Right answer: "Hop!" can be read at 1.3 s, since it's the cue for the called rope.
- What it did: three notices stood in a stack, and the top one hid the left half of "Hop!" and some of the ring. At 360 by 560 the first rope's two notices hide most of it, without a step.

### For the owner to decide

README.md or the last closing note names each of these. I saw the first three on the page.

- **Should a call in the air be able to force a trip?** Stand at home and clear five ropes. As the next turn begins, hop, and call 50 or 60 ms later. The rope comes just after you land, "Hop!" never shows, and you trip even with Space pressed every 5 ms. The window is about 20 ms wide. For the 100 ms after it, only a late hop with no cue saves the run. The ticket allows calling while hopping, and says that a call doesn't itself end a run.
- **Should a giggle hold a rope that's been called?** Start 5 north of home, clear the first rope, and hold north from 4.8 to 5.6 s. Don't hop, and call at 6.03 s, just before the trip. The call is taken and the walker shouts, but the rope touches down 1.4 s later, where the ticket says a quarter of a second.
- **May the button cover a garland?** At 360 by 700, with the ticket's flag 2 east and 1 south, the pointer has moved off the garland, but "Now!" now hides its lower edge.
- **Should E go by its letter?** It goes by its place, and the welcome says "E". So, from the code, the key marked E on a Dvorak keyboard walks east and doesn't call.

## 2027-01-08, of 8501cd2

The code is as it was for the review above, so its findings are still open. I read the rules, the page and the drawing, and tried in Chromium what that review left out. Times are from "Jump in", and most runs stepped the frames by hand.

**These went as they should:**

- Storage refused altogether, site data cleared in play, and the database lost for nine seconds and then back.
- A tab that was frozen, or couldn't read, while another played. A second tab that only looks leaves the first one's run alone.
- Ten minutes of wandering, with the book opened 25 times, left no growing pile of elements or listeners. Setting a dare takes under 10 ms.
- Play with 20,000 squares saved is as smooth as with none, though the first "Jump in" of each visit freezes for about 1.5 s.
- At 31 sizes of touch screen, the welcome fits, and a double tap on "Start afresh" can't land on "Forget it all". Dark mode, forced colors and scrolling 300 ribbons on a phone all work.

### Bugs

I found none in the rules, and none that loses progress.

**1. After the browser's graphics restart, the walker, the girls and every motif stay invisible.**

- Input: run Chromium with a GPU canvas (`--enable-gpu --use-gl=angle --use-angle=swiftshader --enable-unsafe-swiftshader --ignore-gpu-blocklist --enable-gpu-rasterization`). Jump in and pause. Send the DevTools command `Browser.crashGpuProcess`, wait 8 s, and carry on. This stands in for a driver's reset, or a phone taking back its graphics memory. I tried no real device.
- Right answer: the picture comes back once the browser has restored the canvas, which it did. The game can't be played by sight without it.
- What it did: the ground was bare dye, with no walker, motifs or pointer. The sky was black, the girls were only arms, and the ropes smeared across the sky. It was still so 30 s later, with the game running and no warning. Pausing doesn't mend it. Resizing does, and so does a reload, which ends the run.

**2. On a small phone held sideways, the tally and the tools hide the girls' faces.**

- Input: a touch screen of 667 by 375, 667 by 331 or 568 by 320. Jump in.
- Right answer: both faces show, as they do at 701 by 360. It's the sideways twin of bug 2 above, and these aren't the ticket's sizes either.
- What it did: the tally covered the left girl's face, and the three tools covered the right girl's, down to the mouth or lower.

**3. On an upright touch screen, the tools overlap the dare's card.**

- Input: a fresh game at 360 by 700, with touch emulated. Jump in.
- Right answer: they're clear of it, as they are by 7 pixels at that size with a mouse.
- What it did: the buttons were 44 pixels high in place of 32, and covered the card's top 5 pixels, with their shadows on its first line. It's the same at each width that I tried from 320 to 600. With the browser's font set to 24 pixels, they hide part of that line and of the tally.

### For the owner to decide

README.md promises an exact countdown only if you stay put. I saw both of these while walking.

- **Should a hop on "Hop!" be clean if you're walking away from the rope?** In a fresh game, hold south from 2.3 s, and hop at 2.46 s, while "Hop!" shows. You land before the rope catches up, and trip. It did so three times of three with real keys and the real clock, and the same hop is clean if you stand still. At this pace, hopping as soon as the cue shows tripped for every start of the walk from 2.15 to 2.65 s. Waiting 250 ms was always clean.
- **Should walking into a wide rope give more warning?** In a fresh game, hold east throughout, and hop 200 ms after each "Hop!". At 23 s the cue comes only 60 ms before the rope, and a run of 10 ends. A run of 13 ends in the same way at 52 s. The dashed line does show that rope's ground, but crossings are walked east or west at such paces.
