// The bar of buttons under the slab, and their keys.
import icons { Icon }
import widgets/menus
import widgets/shortcuts
import ./caption
import ./designs { Design }
import ./double_click
import ./exhibit
import ./placard { Placard }
import ./replay { Playhead }
import ./settings
import ./speaker
import ./tool { Tool }

table Control     | label: Str        | keys: Literal | tip: Str {
  charge          | "Charge"          | "c"           | "Drag to paint charge, or hold still to pour it"
  toughen         | "Toughen"         | "t"           | "Drag to make walls that the lightning has to go round"
  erase           | "Erase"           | "e"           | "Drag or hold still to wipe away charge and walls"
  trace           | "Trace"           | "r"           | "Point at a branch to see the charge that it carried"
  strike          | "Strike"          | "s"           | "Ground the edge that's nearest the charge"
  field           | "Field"           | "f"           | "Show lines of equal potential during a strike"
  sound           | "Sound"           | "m"           | "Hear the strike crackle"
  tour            | "Tour"            | "p"           | "Watch each design being painted and struck"
  new_slab        | "New slab"        | "n"           | "Start again with a clear slab"
  undo            | "Undo"            | "u"           | "Bring back your last slab"
  about           | "About"           | "?"           | "What this is, and its keys"
  replay          | "Replay"          | "v"           | "Watch this slab's strikes again"
  play            | "Play or pause"   | "k"           | "Play or pause"
  previous_round  | "Round back"      | ","           | "Go back one round"
  next_round      | "Round forward"   | "."           | "Go forward one round"
  previous_strike | "Previous strike" | "["           | "Go to the previous strike's start"
  next_strike     | "Next strike"     | "]"           | "Go to the next strike's start"
  slow            | "Quarter speed"   | "q"           | "Switch between full and quarter speed"
  try_again       | "Try again"       | "a"           | "Start a new slab from just before this strike"
  done            | "Done"            | "escape"      | "Return to the present"
}

table Control.applies(self, is_replaying: Bool) -> Bool {
  :charge or :toughen or :erase or :trace or :strike | true => false
  :try_again or :done | false                               => false
  _                   | _                                   => true
}

const commands: List<shortcuts.Command<Control>> = Control.all.map(control => shortcuts.Command {
  id: control,
  label: control.label,
  keys: control.keys,
})

var listener = shortcuts.Listener()
var shows_placard = false

pub fn press_key(event: KeyEvent) {
  offered = commands.filter(command => command.id.applies(exhibit.playhead is not none))
  if @listener.press(event, offered) is some(control) and not event.repeat { use(control) }
}

fn use(control: Control) {
  match control {
    :charge => choose(:charge)
    :toughen => choose(:toughen)
    :erase => choose(:erase)
    :trace => choose(:trace)
    :strike => exhibit.send(:strike)
    :field => settings.toggle_field()
    :sound => speaker.toggle()
    :tour if exhibit.is_touring => exhibit.send(:stop_tour)
    :tour => exhibit.replace_slab(:tour(:star))
    :new_slab => exhibit.replace_slab(:blank)
    :undo => exhibit.undo()
    :about => @shows_placard = true
    :replay => exhibit.send(:replay)
    :play => exhibit.send(:cue(:play_or_pause))
    :previous_round => exhibit.send(:cue(:previous_round))
    :next_round => exhibit.send(:cue(:next_round))
    :previous_strike => exhibit.send(:cue(:previous_strike))
    :next_strike => exhibit.send(:cue(:next_strike))
    :slow => exhibit.send(:cue(:change_speed))
    :try_again => exhibit.try_again()
    :done => exhibit.send(:end_replay)
  }
}

// A visitor who picks up a tool wants this slab to stay.
fn choose(tool: Tool) {
  settings.choose(tool)
  exhibit.send(:stop_tour)
}

view Button(control: Control, children: view(), ...button) {
  // Stet drops a quick second click by itself, but not one that's lifted after its half second.
  var is_stray_press = false

  // A key's click has no press of its own, and a count of 0.
  <button
    data-tip={control.tip}
    data-tip-keys={control.keys.upper_ascii()}
    on.pointerdown={@is_stray_press = double_click.is_second_half(event)}
    on.click={if event.click_count == 0 or not @is_stray_press { use(control) }}
    ...
  >
    children()
    <span class="name">{control.label}</span>
  </button>
}

view Designs() {
  <menus.Menu class="ghost" data-tip="Start from a ready-made design">
    view label() {
      <Icon name={icons.shapes}/> <span class="name">"Designs"</span>
    }
    for design in Design.all {
      <menus.MenuItem
        on.pointerup={double_click.begin(event)}
        on.click={exhibit.replace_slab(:design(design))}
      >
        {design.title}
      </menus.MenuItem>
    }
  </menus.Menu>
}

pub view Controls() {
  // This takes the focus from a button that goes away, so Tab goes on to those that replace it.
  <footer tabindex="-1">
    if exhibit.playhead is some(playhead) {
      <ReplayControls playhead={playhead}/>
    } else {
      <PresentControls/>
    }
    <Button control={:about} class="ghost"><Icon name={icons.info}/></Button>
  </footer>
  if @shows_placard {
    <Placard on.close={@shows_placard = false}><shortcuts.Sheet commands={commands}/></Placard>
  }
}

view PresentControls() {
  <div class="segmented" role="group" aria-label="Tool">
    <Button control={:charge} class="charge" aria-pressed={settings.tool == :charge}>
      <Icon name={icons.paintbrush}/>
    </Button>
    <Button control={:toughen} class="toughness" aria-pressed={settings.tool == :toughen}>
      <Icon name={icons.hexagon}/>
    </Button>
    <Button control={:erase} aria-pressed={settings.tool == :erase}>
      <Icon name={icons.eraser}/>
    </Button>
    <Button control={:trace} class="trace" aria-pressed={settings.tool == :trace}>
      <Icon name={icons.git_fork}/>
    </Button>
  </div>
  <input
    type="range"
    aria-label="Brush size"
    data-tip="Brush size"
    min="1"
    max="10"
    value={settings.brush_size}
    on.input={settings.set_brush_size(value)}
  />
  <Button control={:strike} class="primary"><Icon name={icons.zap}/></Button>
  <Button control={:replay} class="ghost" disabled={not exhibit.can_replay}>
    <Icon name={icons.rewind}/>
  </Button>
  <FieldAndSound/>
  <Button control={:tour} class="ghost" aria-pressed={exhibit.is_touring}>
    <Icon name={icons.play}/>
  </Button>
  <Designs/>
  <Button control={:new_slab} class="ghost"><Icon name={icons.file_plus}/></Button>
  <Button control={:undo} class="ghost" disabled={not exhibit.can_undo}>
    <Icon name={icons.undo_2}/>
  </Button>
}

view FieldAndSound() {
  <Button control={:field} class="ghost" aria-pressed={settings.shows_field}>
    <Icon name={icons.target}/>
  </Button>
  <Button control={:sound} class="ghost" aria-pressed={speaker.is_on}>
    <Icon name={if speaker.is_on { icons.volume_2 } else { icons.volume_x }}/>
  </Button>
}

view ReplayControls(playhead: Playhead) {
  live label = caption.of_place(playhead.place)

  // A tooltip keeps Escape from the shortcuts, and one is often showing here.
  task hear_escape {
    run while not @shows_placard

    loop {
      await Window.wait_for_key("Escape")
      use(:done)
    }
  }

  <div class="timeline">
    <span>{@label}</span>
    <input
      type="range"
      aria-label="Timeline"
      aria-valuetext={@label}
      min="0"
      max={playhead.place.moments - 1}
      value={Int(playhead.place.moment)}
      on.input={exhibit.send(:cue(:seek(value)))}
    />
  </div>
  <div class="transport">
    <Button control={:previous_strike} class="ghost"><Icon name={icons.skip_back}/></Button>
    <Button control={:previous_round} class="ghost"><Icon name={icons.chevron_left}/></Button>
    <Button
      control={:play}
      class="primary"
      aria-label={if playhead.is_playing { "Pause" } else { "Play" }}
    >
      <Icon name={if playhead.is_playing { icons.pause } else { icons.play }}/>
    </Button>
    <Button control={:next_round} class="ghost"><Icon name={icons.chevron_right}/></Button>
    <Button control={:next_strike} class="ghost"><Icon name={icons.skip_forward}/></Button>
    <Button control={:slow} class="ghost" aria-pressed={playhead.is_slow}>
      <span aria-hidden="true">"¼×"</span>
    </Button>
  </div>
  <div class="exits">
    <Button control={:try_again}><Icon name={icons.rotate_ccw}/></Button>
    <Button control={:done}><Icon name={icons.check}/></Button>
  </div>
  <FieldAndSound/>
}
