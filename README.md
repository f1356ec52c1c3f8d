# Lightning in a Block

A science exhibit in the browser, drawn by WebGPU. Paint charge into a clear slab and tap its edge. A slow violet discharge branches through it, and leaves a frosted tree that's thickest where the most charge passed.

- **Drag** to paint charge or tough amber walls, and hold still to pour. Several fingers can paint at once.
- **Erase** is a brush that wipes away the charge and walls under its ring, whether it's dragged or held still.
- **Tap** an edge, or anywhere on the face, to drive in a grounded nail. Another tap during the strike adds a rival. **Strike** picks a place on an edge for you. That's a guess, and it can still drain nothing.
- **Trace** lights up a branch, and spells out where its charge came from, the field that opened it and the strength that it beat.
- **Replay** plays this slab's strikes again, round by round, and touching the slab then traces. **Done** or Escape returns to the present. **Try again** starts a new slab from just before the strike on show.
- **Field** shows the lines of equal potential that the tips are following, and **Sound** lets the strike crackle.
- The page opens on a **Tour** of seven designs, which a touch takes over. **Designs** paints one for you to strike, and **About** lists the keys.
- **Undo** brings back the last slab that you painted, struck or wiped something from, after New slab, Designs, Tour or Try again has replaced it. If the one on show is yours too, they change places. It doesn't take back a wipe.
- With a **keyboard**, Tab to the slab and move the cursor with the arrows, or more finely with Shift. Space or Enter is its button: tap it to strike, and hold it to paint or erase.

To run it:

    stet run      # serves it at http://127.0.0.1:8080
    stet prove    # proves the claims
    stet test     # runs the tests, of which the page's need Chromium

## The rules
- **A round's channels grow at once,** going by one field. If it were solved again after each, about 1 in 300 would be below the strength, and the odd one would have no field left at all.
- **However fast the taps come, a strike goes on growing,** with no pause of over half a second while there's field to follow. Each tap's nail goes in at once, unless that very cell is already a live channel, and so grounded.
- **A finished tree doesn't conduct,** so a second strike from the same place grows across the first.
- **Charge painted onto a live channel stays in the slab,** since a channel picks up charge only as it opens.
- **One pass of the eraser leaves no charge and no wall along its path,** which is as wide as its ring. A tap with it drives in a nail, and wipes nothing.
- **The eraser never adds paint, and never changes any outside its path.** It leaves the trees, and what they drained.
- **Wiped charge doesn't count as painted,** so In the slab and Painted fall by the same amount.
- **Charge and Toughen paint exactly as they did before there was an eraser.**
- **A slab is the visitor's only once they've added paint to it, wiped some or driven in a nail,** and that goes for Try again's too. No other slab ever pushes theirs out of Undo.
- **A double click or a double tap on a design only chooses it.** For half a second, a press within 24 pixels of that place neither strikes nor paints, even if the Strike button is there.
- **Strike picks the place on an edge with the most charge within reach, measuring the way round walls and not through them.** It tries seven places on each edge, and the middle of each stretch between walls. If all the charge is walled in, it goes by straight lines, and the bottom wins a tie.
- **About always opens at its heading.**
- **Nothing is saved over a reload, and Undo keeps one slab.**
- **A replayed moment is exactly what the slab held then,** however you got to it, so its ledger and every branch add up. Round 0 is just before a strike's first nail, and the time between strikes is skipped.
- **A replayed moment looks the same whenever and however you reach it,** apart from sparks, flicker and the drift of the field's lines. The growing tree is violet, and earlier ones are frosted.
- **The picture has just the channels that the slab had at that moment,** as thick as they were.
- **From 768 pixels wide, opening or leaving a replay neither moves nor resizes the slab.** The controls keep to one row there.
- **Replaying never changes the slab,** and nothing done after Try again changes the original.
- **The field that Trace gives for a channel always exceeds the strength beside it,** and neither ever changes.

### Proved
These are proved of the slab and its numbers. What the page draws from them is only tested, and so is getting each press, move and button to the right place.

- **Charge left in the slab plus charge drained always equals charge painted,** and the ledger's three numbers add up in the same way. What's drained is exactly what the channels picked up.
- **The total through any branch equals its own pickup plus that of its twigs,** and so do the numbers that Trace is given to show. Which branch Trace picks is only tested.
- **A channel extends only where the field exceeds the material's strength,** and only into a cell that touches its own. A tap adds at most one nail, which needs no field.
  - The field here is the solver's estimate, which it updates for the slab as each round finds it. To be safe, no more than about five sixths of it is counted.
  - How near that is to the true field is only tested, as below. So is that a strike grows at all, and favors the strongest field.
- **The channels of one round count as growing at once.** They all go by the field from before any of them grew, and each grows from a channel that was there then. At full speed there are 60 rounds a second.
- A cell's strength is 120 plus the square of its toughness, which runs from 0 to 255. So a tougher cell is always stronger, and a faint wall is far weaker than a full one.
- A new channel takes all of the charge in the cells that it touches, and no other. Only a brush puts charge back, so a later strike can reach only what the earlier ones missed, or what's been painted since. Charge and Toughen never take any away, and Toughen adds none.
- **A dragged eraser clears every cell on its path of charge and wall, and changes no other.** Dragged or held, it never adds paint, and it wipes nothing while its touch may still be a tap.
  - It's only tested that an eraser wipes when it's held still. So are which cells its ring passes over, and when a touch stops being a tap.
- Painted falls by exactly the charge that's wiped. Unless an eraser is down, Painted never falls and no wall weakens.
- A tree is permanent. No channel is moved or removed, its total never falls, and a finished tree never changes. One strike never burns a cell twice.
- **When a slab that counts as the visitor's is replaced, Undo keeps it just as it was,** in place of the one that it kept before. Replacing any other slab leaves the kept one alone.
- **No slab begins as the visitor's, not even Try again's, and a press, move, release or button makes it theirs just when it changes that slab.** While they have no brush down, nothing that a design, the tour or a strike does makes it theirs.
  - It's only tested that a brush which is held still makes it theirs just when it adds or wipes paint. That test compares 200 drawn visits with a twin that nobody touches.
- **A replayed moment is exactly what the slab held then:** its charge, walls, channels, totals and ledger. There's a moment for just before each strike's first nail and one for after every round, and no others. Which moment each control goes to, and its label, are only tested.
- **Replaying never changes the slab,** or whose it is, whatever is pressed meanwhile. Try again's slab is an exact copy of the strike's round 0, so nothing done to it can change the original.
- **The field that Trace is given exceeds the strength beside it, and neither ever changes.** They're the counted field, rounded up, and the cell's strength as the channel opened. Only a nail has none.

The charge and the trees are whole numbers in slab.stet and tree.stet, and no other module can write them. Code that's added to the slab or the world later is bound too, and can't harm a tree. In the world, it also has to follow the field, and can't add charge unless a brush is down. The proofs don't rule out a panic or a hang.

### Only tested
- **The true field exceeds the strength too.** The solver is approximate, and lags behind a growing tree. So the field at a cell counts for less while any potential near it is still changing. That allowance is an estimate and not a bound.
  - A referee with a solver of its own judges every round of 200 drawn visits on small slabs, with walls, rival nails, later strikes and painting during a strike. It also judges some of the rounds of each design, and of one on the largest slab. Each new channel has to beat the strength, and each step that the slab would have allowed has to beat it by a tenth. `stet test site/src/world.tests --for 10m` tries more visits.
  - A wipe weakens the field faster than the solver can follow. So the referee also judges 200 drawn visits that wipe during a strike, and the rounds just after a wipe in each design and on the largest slab. A longer search of 11,000 such strikes found no fault.
  - A rival nail weakens it as suddenly. So the referee judges 200 drawn visits in which up to three fingers tap as often as every round, and the rounds just after some nails on the largest slab. In a longer search of 9,000 such visits, no step was allowed at less than 1.19 of the strength.
  - One longer search ran the solver to the end before every round, in 15,000 drawn visits and the seven designs at full size. Of its 5.7 million channels, none went through a field of less than 1.19 of the strength.
- **Quick taps don't freeze a strike.** In those 200 visits, it may go no more than 30 rounds without growing while the true field is anywhere 1.25 of the strength. The longest pause in the longer search was 20.
- The solver agrees with a slow, plain one, and with a textbook case. Each cycle about halves its error, around nails, straight and slanted channels, lattices and scattered cells.
- Leading branches starve those behind them, and a strike ends when the field is spent, which is when it's nowhere much over 1.2 of the strength.
- On a small slab, a full wall keeps a strike from the charge beyond, enough charge breaks a faint one, and a tougher one takes more.
- Strike drains each walled bay in turn, finds any gap in a walled edge, and overlooks no charge. Any touch of Charge or Toughen on the slab either strikes or paints.
- **Strike measures round walls.** Among 200 drawn sets of walls, its pick has to have at least 85% as much within reach as the best place that it tries, going by a string that's pulled taut round their corners. Its own measure is on the grid, and can be about 3% short.
- **The eraser's path is its ring's,** to a hundredth of a cell. Drawn wobbles, quick drags and rests, on the slab and off it, are compared with a slow, plain measure. The page's tests wipe by mouse, two fingers and keyboard, and look at the ring, the hole and a gap in a wall.
- **Charge and Toughen paint as they did before the eraser.** Twelve strokes have to leave the fingerprint that they left then.
- **A second press on a design does nothing.** The page's tests try each design by mouse and by finger, with a press that's lifted, held or dragged, and check that one elsewhere or later still strikes.
- A channel that has carried more charge is thicker, all through a strike.
- A replay's rounds are compared with plain copies, forward, backward and shuffled, and so are their nails and thicknesses. Its speeds, its field and its silence when paused are tested too, and the page's tests work it by mouse, finger and keyboard.
- **What a replay draws.** Drawn visits on a small slab mix strikes, waits, replays, jumps, Try again and lost GPUs. In every frame, the segments that the GPU is given have to be the slab's channels, and exactly those that it got when that moment was first shown. The page's tests look at the picture itself in some rounds: at once and ten seconds later, in either of two strikes, after Undo and Try again, and on a phone.
- **The slab stays put as a replay opens,** and every control has room, in 100 widths from 768 to 1,553 pixels. They're tried at two heights, with a mouse and with a touch screen, but in only one font.
- The page's tests look in the picture for the charge, the walls, the flash and its glow, the frost and its thickness, the nail and its sparks, the field's lines, the brush and a traced branch. They also read the ledger and the captions, undo each way of replacing a slab, see where About opens, and work the slab by keyboard.

Indexes, sums and `require` lines that aren't proved are checked as the page runs, and panic if they fail.

It has only been run on Chromium's software GPU. The crackle's samples are tested, but nobody has listened to them.

## Limits
- A press that's held on the rim is a tap, even with Erase.
- A hold takes longer on a slow machine.
- The caption may invite a tap when no charge is left.
- Where trees overlap, Trace may pick the earlier one.
- A replay's last round shows the field of what's left, as though the tree had cooled.
- Next strike does nothing in the last strike, and so doesn't pause there.
- A very short window leaves little room for the slab.
- In a tall window, the second half of a double click on About's Close can strike the slab.

## Time and memory
These are from a development build in Chromium, on the largest slab after twenty strikes, each freshly painted all over. That's 12,808 rounds and 543,458 channels. Drawing is left out.

| | Mean | 99 in 100 within | Slowest |
|-|-|-|-|
| A jump, of 500 across the timeline | 11 ms | 35 ms | 283 ms |
| A replayed round | 4 ms | 14 ms | 21 ms |
| A live round | 16 ms | 45 ms | 240 ms |
| A live round, before there was a history | 13 ms | 45 ms | 244 ms |

99 jumps in 100 have to take under a quarter of a second, and they do. The slowest is probably the browser collecting garbage, since live rounds have such pauses too. Opening a replay took 42 ms, and Try again 43 ms. The page's JavaScript held 180 MB, against 130 MB without a history.

The largest eraser crosses that slab from corner to corner in about 3 ms, where the Charge brush takes 20. That's the same JavaScript, but outside a browser.

Strike searches the whole slab for each place that walls may have weakened, which takes about 9 ms there, as Wasm outside a browser. That's five or so searches for the Maze, a dozen for charge in a box with one gap, and about 40 with 80 stubs of wall along the edges as well.

## Choices that the brief left open
- A later strike can cross a finished tree, as if at another depth, and has a tint of its own.
- The slab is thin, so a charge's pull fades over about 48 cells. A tap that's too far from any charge leaves only the nail's mark.
- A cell holds up to 255 nC, and paint that doesn't fit isn't counted. Toughness is large but finite, so enough charge can break a faint wall.
- The eraser has a hard edge, at its ring. The Charge brush's faint fringe reaches a little past its own ring, so it takes a larger eraser to wipe a whole stroke in one pass.
- Paint that doesn't fit, and an eraser that finds nothing to wipe, don't make a slab the visitor's. A nail does, even if it drains nothing.
- Wiping during a strike takes effect at once, and its replay shows the wipe in that round.
- The tools shorten to their icons in a window up to 784 pixels wide, or 864 on a touch screen.
- A new slab takes its shape and its number of cells from the window. Try again's keeps those of the original.
- The slider, a step and a skip all pause a replay. Previous strike goes to the first strike's own start if there's none before it, and Play at the timeline's end starts from its beginning. The tools' keys do nothing in a replay.
- A replay draws each channel where it came to rest, about a cell at most from where it first appeared. Earlier trees are fully frosted, even if they were still glowing then.
- The charge's shimmer and the frost's glints count as flicker, so they go on in a paused replay. The field's lines take a fifth of a second to settle after a jump. Round 1 has the small flash of the nail going in, as it did live.

## The code
It's all in site/src.

| Part | Modules |
|-|-|
| The rules | slab, tree, grid |
| The field and the discharge | field, solver and mesh (multigrid, run as Wasm), strike |
| The world and its hands | world, figure, brush, eraser, touch, aim, ways (run as Wasm), tracing, layout, designs, ghost, session, bench |
| The past | reel, history, replay |
| The picture | scene, renderer, figure_cache, glass, pigments, frost, nail, contours, overlay, bloom |
| The page | app, stage, exhibit, controls, double_click, settings, caption, placard, speaker, crackle |

referee.tests works out the true field for the tests. It's meant to share no code with the solver. witness.tests keeps a plain copy of every round, to check the history against.

The page uses Stet's look, icons, menus, tooltips, shortcuts and dialog. It leaves extra/gestures, which merges fingers into one pinch and has no long press, where here each finger is a brush that can be held still. It also leaves extra/undo, which keeps copies, since a world owns its solver and can't be copied, and toasts, since Undo has to last for longer than one does.
