// Plays the crackle, if the visitor has asked for sound.
import browser
import sound
import ./crackle { Crackle }
import ./exhibit

pub var is_on = false

// A browser allows sound only after a click or a key press, so this is made for the first one.
var audio: AudioContext? = none

pub fn toggle() {
  if @audio is none and window.supports("AudioContext") { @audio = AudioContext() }
  @is_on = not @is_on and @audio is not none
}

task play {
  run while @is_on and @audio is some(context)

  rate = context.sample_rate
  var (node, crackle) = await sound.keep(context, () => Crackle(rate), Crackle.fill) else return
  node.connect(context.destination)
  loop {
    // A hidden tab gets no frames, so its strike stands still and shouldn't be heard.
    power = if document.hidden { 0 } else { exhibit.power }
    await crackle.run((edit it) => it.power = power)
    await sleep(40ms)
  }
}
