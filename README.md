# Lightning in a Block

A science exhibit in the browser, drawn by WebGPU. Paint charge into a clear slab and tap its edge. A slow violet discharge branches through it, and leaves a frosted tree that's thickest where the most charge passed.

- **Drag** to paint charge or tough amber walls, and hold still to pour. Several fingers can paint at once.
- **Tap** an edge, or anywhere on the face, to drive in a grounded nail. Another tap during the strike adds a rival.
- **Trace** lights up a branch, and spells out where its charge came from.
- **Field** shows the lines of equal potential that the tips are following, and **Sound** lets the strike crackle.
- The page opens on a **Tour** of seven designs, which a touch takes over. **Designs** paints one for you to strike, and **About** lists the keys.

To run it:

    stet run      # serves it at http://127.0.0.1:8080
    stet prove    # proves the claims
    stet test     # runs the tests, of which the page's need Chromium

## The rules
These are proved, of the whole numbers in slab.stet and tree.stet. No other module can write those.
- **Charge left in the slab plus charge drained always equals charge painted,** and the ledger's three numbers add up in the same way. What's drained is exactly what the channels picked up.
- **The total through any branch equals its own pickup plus that of its twigs.**
- **A channel extends only where the field exceeds the material's strength,** and into a cell that touches its own. That's proved of the field that the slab is given. Working out that field is only tested. A nail is put in by hand, and needs no field.
- A new channel takes all of the charge in the cells that it touches, and no other. Only painting puts charge back, so a later strike can reach only what the earlier ones missed, or what's been painted since.
- A tree is permanent. No channel is moved or removed, its total never falls, and a finished tree never changes. One strike never burns a cell twice.

These are only tested.
- The solver agrees with a slow, plain one, and with a textbook case. It's approximate, and lags a little behind a growing tree, so a channel waits for a field a fifth stronger than it needs. A test follows whole strikes, and checks each new channel against a fully solved field.
- Leading branches starve those behind them, a strike ends when the field is spent, and a wall keeps it from the charge beyond.
- The page's tests look in the picture for the charge, the walls, the flash and its glow, the frost and its thickness, the nail and its sparks, the field's lines, the brush and a traced branch. They also read the ledger and the captions.

It has only been run on Chromium's software GPU. The crackle's samples are tested, but nobody has listened to them.

## Choices that the brief left open
- A finished tree no longer conducts. A later strike can cross it, as if at another depth, and has a tint of its own.
- The slab is thin, so a charge's pull fades over about 48 cells. A tap that's too far from any charge leaves only the nail's mark.
- A cell holds up to 255 nC, and paint that doesn't fit isn't counted. Toughness is large but finite, so enough charge can break a faint wall.
- A new slab takes its shape and its number of cells from the window. Nothing is saved.

## The code
It's all in site/src.

| Part | Modules |
|-|-|
| The rules | slab, tree, grid |
| The field and the discharge | field, solver and mesh (multigrid, run as Wasm), strike |
| The world and its hands | world, figure, brush, touch, aim, tracing, layout, designs, ghost, session |
| The picture | renderer, glass, pigments, frost, nail, contours, overlay, bloom |
| The page | app, exhibit, controls, settings, caption, placard, speaker, crackle |

The page uses Stet's look, icons, menus, tooltips, shortcuts and dialog. It leaves extra/gestures, which merges fingers into one pinch and has no long press, where here each finger is a brush that can be held still.
