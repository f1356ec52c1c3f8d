# Reviews

All four bugs below have been fixed, and the owner has settled every question. README.md has the rules and limits that came of them.

## 2027-01-09, at 75a1f8b

I worked the page in Chromium by mouse, finger and keyboard, in windows from 320 to 1,280 pixels wide. I tried replacing work and getting it back, Try again twice, Strike after a wipe, the eraser on the rim and at low frame rates, keys in the menu and in About, and losing the GPU in the middle of a wipe.

Outside the browser, 400 random visits of 250 acts mixed three pointers, every tool, strikes, replays, Try again and Undo. None panicked, every ledger and traced sum added up, and no replay changed its slab. The referee also judged 150 strikes in which an eraser scrubbed at a wall and the charge behind it. None of their 104,142 channels broke the field's rule. I didn't try a real GPU or the sound, or measure the times again.

Each case below starts from New slab at 800 by 600, with the brush at size 6, unless it says otherwise. Places are shares of the canvas, across and down. The slab runs from about 0.08 to 0.92 each way.

### Bugs, worst first

**1. A touch that paints nothing can cost a visitor their saved slab.**
- Input: paint from (0.2, 0.5) to (0.8, 0.5), which is 858,336 nC. Choose Designs, Tree, and let it finish. Choose Toughen, and drag from (0.02, 0.4) to (0.02, 0.6), in the dark beside the slab. Nothing is painted or struck. Press New slab, and then Undo.
- Right: the stroke comes back. README.md says that Undo "brings back the last slab that you painted, struck or wiped something from", and the Tree was only watched.
- Seen: the Tree comes back, with 3,863,529 nC, and Undo is disabled. The stroke is gone for good.
- Charge does it too. At 1,280 by 600, make a figure, press New slab, drag from (0.03, 0.4) to (0.03, 0.6), and press New slab and Undo. A clear slab comes back, reading 0 + 0 = 0. On a touch screen of 360 by 700, the same happens if the drag is instead a finger on the slab that the browser cancels after 100 ms.

**2. Once a wall has a gap, Strike can aim at the wrong side of it, however often it's pressed.**
- Input: paint charge from (0.3, 0.62) to (0.45, 0.62), which is 214,574 nC. Paint a wall from (0.03, 0.78) to (0.97, 0.78), three times. Drag Erase from (0.84, 0.7) to (0.84, 0.86), for a gap at the far end. Press Strike five times, and let each finish.
- Right: Strike drains much of the charge, which has three open edges on its side. README.md says that it picks the edge "by the charge on its side of the walls", and "overlooks no charge". Without the gap, one press drains 166,772 nC. With the gap, a tap on the left edge drains 160,246 nC.
- Seen: all five nails go into the bottom edge, behind the wall. Each leaves a permanent tree of over 400 channels, and drains 0 nC.

**3. About opens at its end, and on a phone shows none of the explanation.**
- Input: on a touch screen of 360 by 700, tap About.
- Right: it opens at its heading, "Lichtenberg figures", since it's there to explain the exhibit.
- Seen: only the list of keys, from Erase down, and Close. All five paragraphs are scrolled out of sight above. At 800 by 600, the heading and the first two paragraphs are, with part of the third.

### For the owner to decide
These may be deliberate, but each can hurt a visitor.

- **Should a Try again that's never touched push the visitor's work out of Undo?** The replay's ticket makes that slab theirs at once, but README.md says that Undo brings back the last one that they "painted, struck or wiped something from". Make two strikes, and press Replay, Try again, Replay and Try again. Undo then only swaps the two copies, and the slab with both trees is gone. Or make a figure, press Tour, let the Star finish, and press Replay, Try again, New slab and Undo. The Star's charge comes back, and the figure is gone.
- **Should an eraser that's held on the rim strike?** A long press beside the slab is a tap with any brush, but the ticket says that holding the eraser still wipes what's under its ring. Paint from (0.2, 0.85) to (0.8, 0.85), choose Erase, and hold it for three seconds at (0.5, 0.925), on the slab's lit rim. Almost half of the ring is over charge, and none is wiped. Letting go drives in a nail, which drains 652,673 of the 795,790 nC and can't be undone.
- **Should a hold take longer on a slow machine?** At 10 or 12 frames a second, holding Erase on a stroke for a whole second wipes nothing, and letting go strikes. At 15 it wipes a hole, as in the ticket's case 5.
- **Should the caption invite a tap when there's no charge?** Strike twice, press Replay and Try again, and wipe away all that's left. With 0 nC in the slab, it still says "Tap an edge, or anywhere in the slab, to ground it."

## 2027-01-09, second review, at f0c89e8

I looked where the review above didn't, and didn't retry its findings. The code is the same, so they're still open.

In Chromium I tried pressing things twice, drumming on the slab, tracing one tree over another, keys with the focus on a slider or a disabled button, Caps Lock, letting go off the canvas, and a window so small that the canvas vanishes. A double press on Replay, Try again or About's Close did no harm. The sound's output was there during a strike and a playing replay, and silent when muted, paused or on a new slab, though I didn't listen to it. Memory stayed level over 120 changes of slab, and 150 random steps caused no panic.

Outside the browser, all seven designs ran on six shapes of slab, up to the largest, both as the tour strikes them and by Strike. Each drained 80% or more, and none went through a wall. One pass of the thinnest wall held back 17 million nC on the largest slab. I didn't try a real GPU, or measure the times.

The cases start as those above do, and give places in the same way. "The stroke" is one of charge from (0.2, 0.5) to (0.8, 0.5), which is 858,336 nC.

### Bug

**4. A double click on a design strikes it, and can cost a visitor their saved slab.**
- Input: paint the stroke. Open Designs, and double-click Star, with 120 ms between the clicks. Let it finish, and press New slab and then Undo.
- Right: the Star is painted and left unstruck, and Undo brings back the stroke. That's what a single click does. README.md says that Designs "paints one for you to strike", and the visitor pressed only the menu.
- Seen: a nail goes in where the menu's item was, while the Star is still being painted, and drains 4,018,155 of its 4,587,179 nC. Undo then brings back that Star, and is disabled. The stroke is gone for good.
- A double tap does the same on a touch screen of 360 by 700.

### For the owner to decide

- **Should quick taps freeze a strike?** Paint the stroke, and tap along the bottom edge four times a second, each time a little further on. After ten seconds there's a row of 40 nails, no tree, and 0 nC drained, while the caption says "The channels race". It grows once the tapping stops. A child could do this, or a few people at one screen.
- **Should Trace prefer the growing tree in a replay?** Paint the stroke, and strike twice from the middle of the bottom edge. In round 70 of strike 2, point at the nail. Trace says "695,572 nC passed here", which is the first strike's total, though this one has drained nothing yet. In six such runs, pointing exactly at a violet channel picked the frosted tree from 39% to 69% of the time.
- **Should a replay's last round show field lines that cross the tree?** Paint the stroke, tap the bottom edge, and let the replay play to its end. The last round but one has no lines, since the field is spent. In the last, where it pauses, rings appear and run straight through the tree, which is still violet and sparking. That fits "A finished tree doesn't conduct", but README.md calls them the lines "that the tips are following".
- **Should Next strike pause in the last strike?** Press Replay and then Next strike, and it plays on. README.md says that a skip pauses a replay, but replay.tests expects this one not to.
- **Should the page scroll when it's zoomed far in?** In a window of 320 by 256, which is 1,280 by 1,024 at 400%, the canvas is 22 pixels high. At 320 by 180 there's none of it.
