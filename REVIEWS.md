# Reviews

## 2027-01-09, after Undo

I read the rules, the page and their claims, and tried these. Places are (column, row).

- In Chromium: three random sessions of strokes, turns and undos, each undone to its start. Undoing
  daily hours, a double click on Undo, drags that leave the hall, the help opened during a stroke,
  two tabs, full storage, damaged times, a lost GPU, and widths from 320 to 1920.
- Without the page: 4,376 undos in 150 random games, in all four scenes. Each gave back the exact
  layout and kept the energy, and none was refused.

I found two bugs, both in what an undo does with the gas. Neither loses a layout or a particle.
I saw both in the page. All counts of particles come from taking the steps on a `Game` in a test.

### 1. An undo can sweep gas the length of a wall, and into the swan's room

- **Input.** With nothing saved, pause the icehouse. Drag a wall from (51, 20) to (23, 20), and
  another from (51, 21) to (23, 21). Rub the eraser from (51, 20) to (23, 20). Run to Day 1, 07:00,
  pause and undo.
- **Right answer.** The gas on row 20 goes one cell, to row 19. README.md says that a wall which
  comes back "pushes its gas aside, toward the nearest floor that stays".
- **What it did.** 29 particles went up to 28 cells west, and all landed on (22, 21), against the
  plinth, where they show as one bright spot. 25 of them came from outside the swan's room. Ten of
  those were fast, and the room had only 34 fast ones before.
- One wall along the bottom of the hall is enough. In the bare hall, build from (51, 41) to (1, 41),
  erase it, run to 07:00 and undo: 62 particles land on (1, 40), from up to 51 cells away.

### 2. An undo can leave a particle stuck in a doorway, and the door is then always drawn open

- **Input.** With nothing saved, pause the icehouse. Press the eraser at (15, 11), and then at
  (19, 11), which leaves Maxwell's door standing. Run to Day 1, 10:00, pause and undo twice. Set
  Maxwell and Landauer to "Never", run to 18:00, pause, and set both to "Always".
- **Right answer.** Both doorways are empty, and both doors are drawn shut. README.md says that gas
  in a bolted doorway goes on to the floor. It also said that an undo "leaves none stuck in a
  doorway that has a way out", which I've now narrowed to what the tests cover.
- **What it did.** Landauer's door is shut, but Maxwell's stands open, bolted or not, like that of a
  demon who's asleep. It still sorts. A particle is bouncing between its doorposts.
- Without the page, undoing at 44 of the first 300 ticks trapped one. I followed the first of them,
  and it was still there 3,100 ticks later.

### For the owner to decide

I saw each of these. They may be as you want them, but each could hurt a player.

- **An undo in one tab wipes out what another has built, without asking.** Change Maxwell's rule in
  one tab. Give two other orders in a second, and close it. Undo in the first, and reload: all three
  are gone for good. That follows "the later change is kept", but "Start over" would have asked.
- **A refused undo blocks all the earlier ones.** In the bare hall, drag nine walls from column 16
  to column 4, on rows 3 to 11, and press the eraser at (10, 7). After "Carve another", Undo is
  refused each time, so those nine walls are out of its reach. The message doesn't say where the gas
  is, or what to do.
- **The eraser goes on erasing outside the hall.** In Maxwell's box, press it at (40, 5), drag up
  onto the banquet's panel, and go left along that. The top of the dividing wall is erased, and the
  two rooms become one. Maxwell's demon hides the gap.
- **A new wall sweeps gas too.** In the icehouse, a wall from (1, 37) to (51, 37) piles 57 particles
  on (51, 38). Changing that would change games in which nothing is undone.
- **One damaged best time loses every scene's.** With `{"ticks":{"nested":5000,"bare":"x"}}` saved
  as `records`, the first new best replaces it all. Layouts and stars are safe from this.
- **An empty room can show a temperature.** Paused, build those nine walls and rub from (7, 7) to
  (13, 7). The hollow has no gas, but reads −9°. It still does at 07:00, and reads "empty" by 09:00.

## 2027-01-09, a second look

The review above was mostly about Undo, so I looked elsewhere.

- The built site, in Chromium and in real time, with an emulated mouse, keys and fingers: double
  clicks, phones held sideways, windows from 100 by 100 to 7000 by 4000, a list that's open while
  the game runs, Caps Lock, and Russian and French keys. With storage blocked I played to the
  banquet, and the page kept the layout, the best time and the star. Six hurried days leaked no
  memory.
- Without the page: 32 sealed rooms, none of which got its swan to the banquet, all 35,344 lines
  between cells of the frame, and the swan's room drawn through a standing door at 54 places.

I found three bugs, and saw each in the page. The third is a second way into bug 2 above.

### 1. On a phone that's held sideways, the page can stick on the hall, and swipes build rooms

- **Input.** With nothing saved, open the page on a touch screen of 800 by 360, or 667 by 375. Flick
  up gently from the toolbar, to get to the demons. At 600 pixels a second, that scrolls by 138.
  Then swipe to scroll farther, in the middle or at either edge.
- **Right answer.** The player can scroll to the demons, and back to the tools, as at 844 by 390.
- **What it did.** The hall is taller than the screen, and fills it but for 8 pixels at each side.
  No swipe scrolled, even 3 pixels from the edge. They built rooms, which were saved: three swipes
  at 800 by 360 took the icehouse from 91 cells of wall to 224. Undo, Pause and the clock are out
  of reach, and the game runs on. Only a hard flick, of 1,600 pixels a second, got past the hall.

### 2. A double click on a button that lies over the hall builds a room under it

- **Input.** With nothing saved, at 1280 by 800, change Maxwell's rule in the icehouse. Choose
  "Start over", and double-click "Cancel". My two clicks were 120 ms apart.
- **Right answer.** The layout stays as it was. README.md says "Declining changes nothing".
- **What it did.** It built 25 cells of wall, so that three temperatures became four, and saved
  them. Undo takes them back, but not after a reload or a change of scene.
- A double click on "Yes, start over" leaves the scene's own layout with 28 more cells of wall.
  One on the verdict's "Dismiss" builds a room too, and so does one on "Carve another", or a double
  tap on that at 390 by 800.

### 3. The Wall tool can trap a particle in a doorway, with no undo

- **Input.** With nothing saved, pause the icehouse. Press the eraser at (15, 11), and then at
  (19, 11). Run to Day 1, 10:00, pause, and mend the gaps with a wall from (13, 11) to (21, 11). Set
  Maxwell and Landauer to "Never", run to 18:00, pause, and set both to "Always".
- **Right answer.** Both doors are drawn shut, since nothing has entered either for eight hours.
- **What it did.** Landauer's is shut, and Maxwell's stands open. Without the page, the particle
  was still in his doorway 3,100 ticks later, and mending at 44 of the first 300 ticks trapped one.
  So a cure for Undo alone won't be enough.

### For the owner to decide

I saw each of these in the page.

- **A door that's walled off still reads "Working".** In the icehouse, drag a room from the swan to
  (28, 21), one cell outside its wall. All four of its doors keep their arrows and look clear, since
  their tapes hide the new wall. They had used no square by 18:00, and nothing says why.
- **One stray key can end a game.** While the list of scenes has the focus, R opens "Rooms in rooms"
  without asking. The game in progress and its undos are gone.
- **Typing an hour can set the wrong one.** The digits 1 to 5 choose tools, even in a list of hours.
  With the focus on a shift's start of 06:00, typing "03" sets 07:00 and takes up the Door tool.
- **The candle heats through walls.** Bolt the swan's four doors in the icehouse, and hold it outside
  at (25, 15) for the first ten seconds. The swan's room then reads −3°, and −12° without it.
- **If a release is never reported, the eraser goes on with no button held.** I pressed the left
  button and then the right, and sent moves with neither down. They erased Landauer's door. A context
  menu may lose a release like that, but I had no real one to try.
