# Reviews

## 2027-01-09, at 75a1f8b

I worked the page in Chromium by mouse, finger and keyboard, in windows from 320 to 1,280 pixels wide. I tried replacing work and getting it back, Try again twice, Strike after a wipe, the eraser on the rim and at low frame rates, keys in the menu and in About, and losing the GPU in the middle of a wipe.

Outside the browser, 400 random visits of 250 acts mixed three pointers, every tool, strikes, replays, Try again and Undo. None panicked, every ledger and traced sum added up, and no replay changed its slab. The referee also judged 150 strikes in which an eraser scrubbed at a wall and the charge behind it. None of their 104,142 channels broke the field's rule. I didn't try a real GPU or the sound, or measure the times again.

Each case below starts from New slab at 800 by 600, with the brush at size 6, unless it says otherwise. Places are shares of the canvas, across and down. The slab runs from about 0.08 to 0.92 each way.

### Bugs, worst first

**1. A touch that paints nothing can cost a visitor their saved slab.**
- Input: paint from (0.2, 0.5) to (0.8, 0.5), which is 858,336 nC. Choose Designs, Tree, and let it finish. Choose Toughen, and drag from (0.02, 0.4) to (0.02, 0.6), in the dark beside the slab. Nothing is painted or struck. Press New slab, and then Undo.
- Right: the stroke comes back. README.md says that Undo "brings back the last slab that you painted, struck or wiped something from", and the Tree was only watched.
- Seen: the Tree comes back, with 3,863,529 nC, and Undo is disabled. The stroke is gone for good.
- Charge does it too. At 1,280 by 600, make a figure, press New slab, drag from (0.03, 0.4) to (0.03, 0.6), and press New slab and Undo. A clear slab comes back, reading 0 + 0 = 0. On a touch screen of 360 by 700, the same happens if the drag is instead a finger on the slab that the browser cancels after 100 ms.

**2. Once a wall has a gap, Strike can aim at the wrong side of it, however often it's pressed.**
- Input: paint charge from (0.3, 0.62) to (0.45, 0.62), which is 214,574 nC. Paint a wall from (0.03, 0.78) to (0.97, 0.78), three times. Drag Erase from (0.84, 0.7) to (0.84, 0.86), for a gap at the far end. Press Strike five times, and let each finish.
- Right: Strike drains much of the charge, which has three open edges on its side. README.md says that it picks the edge "by the charge on its side of the walls", and "overlooks no charge". Without the gap, one press drains 166,772 nC. With the gap, a tap on the left edge drains 160,246 nC.
- Seen: all five nails go into the bottom edge, behind the wall. Each leaves a permanent tree of over 400 channels, and drains 0 nC.

**3. About opens at its end, and on a phone shows none of the explanation.**
- Input: on a touch screen of 360 by 700, tap About.
- Right: it opens at its heading, "Lichtenberg figures", since it's there to explain the exhibit.
- Seen: only the list of keys, from Erase down, and Close. All five paragraphs are scrolled out of sight above. At 800 by 600, the heading and the first two paragraphs are, with part of the third.

### For the owner to decide
These may be deliberate, but each can hurt a visitor.

- **Should a Try again that's never touched push the visitor's work out of Undo?** The replay's ticket makes that slab theirs at once, but README.md says that Undo brings back the last one that they "painted, struck or wiped something from". Make two strikes, and press Replay, Try again, Replay and Try again. Undo then only swaps the two copies, and the slab with both trees is gone. Or make a figure, press Tour, let the Star finish, and press Replay, Try again, New slab and Undo. The Star's charge comes back, and the figure is gone.
- **Should an eraser that's held on the rim strike?** A long press beside the slab is a tap with any brush, but the ticket says that holding the eraser still wipes what's under its ring. Paint from (0.2, 0.85) to (0.8, 0.85), choose Erase, and hold it for three seconds at (0.5, 0.925), on the slab's lit rim. Almost half of the ring is over charge, and none is wiped. Letting go drives in a nail, which drains 652,673 of the 795,790 nC and can't be undone.
- **Should a hold take longer on a slow machine?** At 10 or 12 frames a second, holding Erase on a stroke for a whole second wipes nothing, and letting go strikes. At 15 it wipes a hole, as in the ticket's case 5.
- **Should the caption invite a tap when there's no charge?** Strike twice, press Replay and Try again, and wipe away all that's left. With 0 nC in the slab, it still says "Tap an edge, or anywhere in the slab, to ground it."
