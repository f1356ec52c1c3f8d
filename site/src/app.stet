// The page: a canvas that shows the slab.
import browser
import site
import ./exhibit { send, spot_of }

const config = site.Config { wasm: ["site/src/solver"] }

view Page() {
  <main>
    <canvas
      role="img"
      aria-label="A clear slab. Drag to paint charge into it."
      on.mount={await exhibit.run(element)}
      on.pointerdown={send(:press(event.id, spot_of(event)))}
      on.pointermove={send(:drag(event.id, spot_of(event)))}
      on.pointerup={send(:release(event.id))}
      on.pointercancel={send(:cancel(event.id))}
    ></canvas>
    if exhibit.gpu_state == :missing { <p>"This page needs WebGPU."</p> }
  </main>
}
