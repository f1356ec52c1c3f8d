# Lightning in a Block

This is a science exhibit for the browser, drawn by WebGPU. It lets visitors make the fernlike figures that sparks leave in insulating blocks, and see why they branch. You paint charge into a clear slab and tap its edge. A slow violet discharge branches through it, and leaves a frosted tree that's thickest where the most charge passed.

## Make a first figure

1. Run `stet run`, and open http://127.0.0.1:8080 in a browser that has WebGPU. The page opens on a tour of seven designs, which a touch takes over.
2. Press **New slab**, and drag across its middle to paint charge.
3. Tap the bottom edge to drive in a grounded nail. The ledger above the slab counts the charge as the tree drains it.

This command takes the same steps in Chromium, and saves the picture as tmp/screenshots/first.png. Its places are shares of the canvas, across and down.

```sh
stet eval site/src/visitor.tests --for 5m <<'END'
tab = open_desktop_slab(); stroke(tab, (0.2, 0.5), (0.8, 0.5)); tap(tab, (0.5, 0.97))
  wait(20s); tab.set_gpu_drawing(true); wait(50ms); tab.screenshot("first"); totals(tab)
END
```

It prints the ledger as `[162764, 695572, 858336]`, which is the charge in the slab, drained and painted, in nanocoulombs (nC).

There's more to try:

- **Toughen** paints amber walls, and **Erase** wipes away charge and walls. Hold still to pour or wipe in one place, or use several fingers at once.
- You can tap the face too, and a tap during a strike adds a rival nail. **Strike** picks a place for you, and **Designs** paints something for you to strike.
- **Trace** lights up a branch, and says where its charge came from and what field opened it. **Field** shows the lines of equal potential, and **Sound** lets the strike crackle.
- **Replay** plays the slab's strikes again, round by round, and a touch then traces. **Done** or Escape returns to the present, and **Try again** starts a new slab from just before the strike on show.
- **Undo** gets your work back after New slab, Designs, Tour or Try again.
- With a keyboard, Tab to the slab and move the cursor with the arrows, or more finely with Shift. Space or Enter is its button, and **About** lists the other keys.

## The rules

`stet prove` proves the claims, and `stet test` runs the tests, of which the page's need Chromium. The proofs are about the slab and its numbers. What the page draws from them is only tested, and so is getting each press, move and button to the right place. The proofs don't rule out a panic or a hang.

### The brief's three rules
All three are proved.

1. **Charge left in the slab plus charge drained always equals charge painted.** The ledger's numbers add up in the same way, and what's drained is exactly what the channels picked up.
2. **The total through any branch equals its own pickup plus that of its twigs.** So do the numbers that Trace is given. Which branch it picks is only tested.
3. **A channel extends only where the field exceeds the material's strength,** and only into a cell that touches its own. The field here is the solver's estimate, of which no more than about five sixths is counted.

It's only tested that the true field exceeds the strength too. The solver lags behind a growing tree, so a field that's still changing counts for less, but that allowance is an estimate and not a bound. A referee with a solver of its own judges every round of 600 drawn visits, with walls, wipes and quick taps, and some rounds of each design and of the largest slab. Each step that the slab would allow has to beat the strength by a tenth. Longer searches of 35,000 visits found no fault, and `stet test site/src/true_field.tests --for 10m` tries more.

### Painting and erasing
These are proved:
- Only a brush adds charge or toughness. Charge and Toughen never take any away, and Toughen adds no charge. A cell holds up to 255 nC, and what doesn't fit isn't counted.
- A cell's strength is 120 plus the square of its toughness, which runs from 0 to 255.
- A dragged eraser clears every cell on its path of charge and wall, and changes no other. Dragged or held, it never adds paint, and it wipes nothing while its touch may still be a tap.
- Painted falls by exactly the charge that's wiped. Unless an eraser is down, Painted never falls and no wall weakens.

These are only tested:
- A touch of Charge or Toughen on the slab either strikes or paints, and a tap with the eraser strikes too. A drag keeps the tool that it began with.
- The eraser's path is all that its ring passes over, whether it's dragged or held still.
- A full wall keeps a strike from the charge beyond it, and enough charge breaks a faint one.

### Striking
These are proved:
- A tap adds at most one nail, which needs no field.
- A round's channels grow at once. They all go by the field from before any of them grew, and each grows from a channel that was there then.
- A new channel takes all of the charge in the cells that it touches, and no other. So a later strike can reach only what the earlier ones missed, or what's been painted since.
- A tree is permanent. No channel is moved or removed, its total never falls, and a finished tree never changes. One strike never burns a cell twice.
- The field that Trace is given exceeds the strength beside it, and neither ever changes. They're the counted field, rounded up, and the cell's strength as the channel opened. Only a nail has none.

These are only tested:
- The solver agrees with a slow, plain one, and with a textbook case.
- A strike grows at up to 60 rounds a second, most often where the field is strongest, so its leading branches starve those behind them. It ends when the field is nowhere much over 1.2 of the strength.
- Each tap's nail goes in at once, unless that very cell is already a live channel. However fast the taps come, a strike never pauses for over half a second while there's field to follow.
- A channel that has carried more charge is thicker.
- A finished tree doesn't conduct, so a later strike can cross it, in a tint of its own.
- Strike picks the place on an edge with the most charge within reach, measuring round walls and not through them. It tries seven places on each edge, and the middle of each stretch between walls, and its pick has at least 85% as much within reach as the best of them. If all the charge is walled in, it goes by straight lines. A tie goes toward the middle of an edge, and then to the bottom.

### Undo
These are proved:
- When a slab that's the visitor's is replaced, it's kept just as it was, in place of the one that was kept before. Replacing any other slab leaves the kept one alone.
- Undo brings the kept slab back. If the one on show is the visitor's too, they change places.
- No slab begins as the visitor's, not even Try again's. A press, move, release or button makes it theirs just when it changes that slab, by adding paint, wiping some or driving in a nail. While they have no brush down, nothing that a design, the tour or a strike does makes it theirs.

It's only tested that a brush which is held still makes the slab theirs just when it adds or wipes paint.

### Replay
These are proved:
- A replayed moment is exactly what the slab held then, however it was reached. There's one for round 0, just before each strike's first nail, and one for after every round, and no others.
- Replaying never changes the slab, or whose it is, whatever is pressed meanwhile. Try again's slab is an exact copy of the strike's round 0, so nothing done to it can change the original.

These are only tested:
- The picture has just the channels that the slab had at that moment, as thick as they were. The growing tree is violet, and earlier ones are frosted. A moment always looks the same, apart from sparks, shimmer, glints and the drift of the field's lines.
- The slider, a step and a skip all pause a replay, and silence it. Previous strike goes to the first strike's own start if there's none before it, and Play at the end starts from the beginning. The tools' keys do nothing in a replay.
- From 768 pixels wide, opening or leaving a replay neither moves nor resizes the slab, and the controls keep to one row.

### The page
These are only tested:
- A double click or a double tap on a design only chooses it. For half a second, a press within 24 pixels of that place neither strikes nor paints, even if the Strike button is there.
- A new slab takes its shape and its number of cells from the window, but Try again's keeps those of the original.
- About always opens at its heading.

## Choices that the brief left open
- The slab is thin, so a charge's pull fades over about 48 cells. A tap that's too far from any charge leaves only the nail's mark, and even Strike's pick can drain nothing.
- Painting or wiping during a strike takes effect at once. A channel picks up charge only as it opens, so charge that's painted onto a live one stays in the slab.
- The eraser has a hard edge, while the Charge brush's faint fringe reaches a little past its ring. So it takes a larger eraser to wipe a whole stroke in one pass.
- A replay draws each channel where it came to rest, about a cell at most from where it first appeared. Round 1 has the small flash of the nail going in, and the field's lines take a fifth of a second to settle after a jump.
- The tools shorten to their icons in a window up to 784 pixels wide, or 864 on a touch screen.

## Limits
- Nothing is saved over a reload. Undo keeps one slab, and doesn't take back a wipe.
- If the field were solved again after each channel of a round, about 1 in 300 would be below the strength, and the odd one would have no field left at all.
- A press that's held on the rim is a tap, even with Erase.
- A hold takes longer on a slow machine.
- The caption may invite a tap when no charge is left.
- Where trees overlap, Trace may pick the earlier one.
- A replay's last round shows the field of what's left, as though the tree had cooled.
- Next strike does nothing in the last strike, and so doesn't pause there.
- A very short window leaves little room for the slab.
- In a tall window, the second half of a double click on About's Close can strike the slab.
- It has only been run on Chromium's software GPU, and nobody has listened to the crackle.

## Time and memory
In a replay, 99 jumps in 100 have to take under a quarter of a second. These times are from a development build in Chromium, without drawing, on the largest slab after twenty full strikes. The page's JavaScript then held 180 MB.

| | Mean | 99 in 100 within | Slowest |
|-|-|-|-|
| A jump | 11 ms | 35 ms | 283 ms |
| A replayed round | 4 ms | 14 ms | 21 ms |
| A live round | 16 ms | 45 ms | 240 ms |

On that slab, Strike spends about 9 ms on each place that walls may have weakened. The Maze has five or so, and the worst slab that was tried had 40.

## The code
It's all in site/src. The charge and the trees are whole numbers in slab.stet and tree.stet, and no other module can write them. The claims on the slab and the world also bind methods that are added later.

| Part | Modules |
|-|-|
| The rules | slab, tree, grid |
| The field and the discharge | field, solver and mesh (multigrid, run as Wasm), strike |
| The hands | tool, touch, brush, eraser, aim, ways (run as Wasm), tracing, designs, ghost |
| The world | world, figure, old_charge, layout, session, bench (Undo) |
| The past | reel, history, replay |
| The picture | scene, renderer, figure_cache, glass, pigments, frost, nail, contours, overlay, bloom |
| The page | app, stage, exhibit, controls, double_click, settings, caption, placard, speaker, crackle |

A module's tests are beside it, as in eraser.tests, and a feature's tests in the browser have its name, as in eraser_page.tests or undo_page.tests. replay_picture.tests looks at what a replay draws, and true_field.tests puts the referee to work. The tests share these files:

| File | What it does |
|-|-|
| rig.tests | It works a bare world. |
| desk.tests | It works a session, without a browser. |
| visitor.tests | It opens the page, works it and looks at it. |
| referee.tests | It works out the true field, and must share no code with the solver. |
| witness.tests | It keeps a plain copy of every round, to check the history against. |

The page uses Stet's look, icons, menus, tooltips, shortcuts and dialog. It leaves extra/gestures, which merges fingers into one pinch and has no long press, where here each finger is a brush that can be held still. It also leaves extra/undo, which keeps copies, since a world owns its solver and can't be copied, and toasts, since Undo has to last for longer than one does.
