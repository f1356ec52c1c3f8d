// The page: the slab, with its ledger above it and its controls below.
import site
import widgets/tooltips
import ./controls { Controls }
import ./exhibit
import ./slab { Ledger }
import ./stage { Stage }

const config = site.Config { wasm: ["site/src/solver", "site/src/ways"] }

view Page() {
  <main class="dark" on.keydown={controls.press_key(event)}>
    <header>
      <h1>"Lightning in a Block"</h1>
      <Totals ledger={exhibit.ledger}/>
    </header>
    <Stage/>
    <p class="caption" role="status">
      if exhibit.gpu_state == :missing { "This page needs WebGPU." } else { {exhibit.caption_text} }
    </p>
    <Controls/>
    <tooltips.Tooltips/>
  </main>
}

// The figures are exact, so a visitor can add them up.
view Totals(ledger: Ledger) {
  <div class="ledger">
    <dl>
      <div class="left"><dt>"In the slab"</dt><dd>"{ledger.left.with_commas()} nC"</dd></div>
      <div class="drained"><dt>"Drained"</dt><dd>"{ledger.drained.with_commas()} nC"</dd></div>
      <div class="painted"><dt>"Painted"</dt><dd>"{ledger.painted.with_commas()} nC"</dd></div>
    </dl>
    <div class="bar" aria-hidden="true">
      <span class="left" style.flex-grow={ledger.left}></span>
      <span class="drained" style.flex-grow={ledger.drained}></span>
    </div>
  </div>
}
