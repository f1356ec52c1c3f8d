// The exhibit's placard, which explains what a visitor is seeing.
import widgets/dialog

pub view Placard(on.close, children: view()) {
  <dialog.Dialog class="placard" aria-label="About this exhibit" on.close={on.close()}>
    // Otherwise the focus would start at Close, and scroll the placard to its end.
    <h2 tabindex="-1" autofocus>"Lichtenberg figures"</h2>
    <p>
      "A beam of electrons can leave charge trapped in a block of clear plastic. Tap the block with "
      "a grounded nail, and the charge tears its way out in a fraction of a microsecond. Here that "
      "takes several seconds."
    </p>
    <p>
      "The electric field is strongest at the tips that reach furthest, so they grow first and "
      "starve the branches behind them. A channel only extends where the field exceeds the "
      "material's strength, which is why it goes round the amber walls."
    </p>
    <p>
      "Each channel picks up the charge that it touches and passes it toward the nail, so a branch "
      "is thickest where the most has passed. None is ever lost. Charge is counted in "
      "nanocoulombs (nC)."
    </p>
    <p>
      "Drag to paint, hold still to pour, and tap to strike. Tap again for a rival nail. Erase "
      "wipes away the charge and walls under its ring, as though they had never been painted. With "
      "a keyboard, Tab to the slab, move with the arrows, and tap or hold Space."
    </p>
    <p>
      "Replay plays this slab's strikes again, round by round. Pause or slow it to watch a leader "
      "starve its neighbors, and touch a channel to see the field that opened it. Done returns to "
      "the present. Try again gives you the slab as it was before that strike, for another nail."
    </p>
    children()
    <footer><button on.click={on.close()}>"Close"</button></footer>
  </dialog.Dialog>
}
