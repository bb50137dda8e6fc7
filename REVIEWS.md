# Reviews

## 2027-01-09, after Undo

I read the rules, the page and their claims, and tried these. Places are (column, row).

- In Chromium: three random sessions of strokes, turns and undos, each undone to its start. Undoing
  daily hours, a double click on Undo, drags that leave the hall, the help opened during a stroke,
  two tabs, full storage, damaged times, a lost GPU, and widths from 320 to 1920.
- Without the page: 4,376 undos in 150 random games, in all four scenes. Each gave back the exact
  layout and kept the energy, and none was refused.

I found two bugs, both in what an undo does with the gas. Neither loses a layout or a particle.
I saw both in the page. All counts of particles come from taking the steps on a `Game` in a test.

### 1. An undo can sweep gas the length of a wall, and into the swan's room

- **Input.** With nothing saved, pause the icehouse. Drag a wall from (51, 20) to (23, 20), and
  another from (51, 21) to (23, 21). Rub the eraser from (51, 20) to (23, 20). Run to Day 1, 07:00,
  pause and undo.
- **Right answer.** The gas on row 20 goes one cell, to row 19. README.md says that a wall which
  comes back "pushes its gas aside, toward the nearest floor that stays".
- **What it did.** 29 particles went up to 28 cells west, and all landed on (22, 21), against the
  plinth, where they show as one bright spot. 25 of them came from outside the swan's room. Ten of
  those were fast, and the room had only 34 fast ones before.
- One wall along the bottom of the hall is enough. In the bare hall, build from (51, 41) to (1, 41),
  erase it, run to 07:00 and undo: 62 particles land on (1, 40), from up to 51 cells away.

### 2. An undo can leave a particle stuck in a doorway, and the door is then always drawn open

- **Input.** With nothing saved, pause the icehouse. Press the eraser at (15, 11), and then at
  (19, 11), which leaves Maxwell's door standing. Run to Day 1, 10:00, pause and undo twice. Set
  Maxwell and Landauer to "Never", run to 18:00, pause, and set both to "Always".
- **Right answer.** Both doorways are empty, and both doors are drawn shut. README.md says that gas
  in a bolted doorway goes on to the floor. It also said that an undo "leaves none stuck in a
  doorway that has a way out", which I've now narrowed to what the tests cover.
- **What it did.** Landauer's door is shut, but Maxwell's stands open, bolted or not, like that of a
  demon who's asleep. It still sorts. A particle is bouncing between its doorposts.
- Without the page, undoing at 44 of the first 300 ticks trapped one. I followed the first of them,
  and it was still there 3,100 ticks later.

### For the owner to decide

I saw each of these. They may be as you want them, but each could hurt a player.

- **An undo in one tab wipes out what another has built, without asking.** Change Maxwell's rule in
  one tab. Give two other orders in a second, and close it. Undo in the first, and reload: all three
  are gone for good. That follows "the later change is kept", but "Start over" would have asked.
- **A refused undo blocks all the earlier ones.** In the bare hall, drag nine walls from column 16
  to column 4, on rows 3 to 11, and press the eraser at (10, 7). After "Carve another", Undo is
  refused each time, so those nine walls are out of its reach. The message doesn't say where the gas
  is, or what to do.
- **The eraser goes on erasing outside the hall.** In Maxwell's box, press it at (40, 5), drag up
  onto the banquet's panel, and go left along that. The top of the dividing wall is erased, and the
  two rooms become one. Maxwell's demon hides the gap.
- **A new wall sweeps gas too.** In the icehouse, a wall from (1, 37) to (51, 37) piles 57 particles
  on (51, 38). Changing that would change games in which nothing is undone.
- **One damaged best time loses every scene's.** With `{"ticks":{"nested":5000,"bare":"x"}}` saved
  as `records`, the first new best replaces it all. Layouts and stars are safe from this.
- **An empty room can show a temperature.** Paused, build those nine walls and rub from (7, 7) to
  (13, 7). The hollow has no gas, but reads −9°. It still does at 07:00, and reads "empty" by 09:00.
