// The bar of buttons under the slab, and their keys.
import icons { Icon }
import widgets/menus
import widgets/shortcuts
import ./designs { Design }
import ./exhibit
import ./placard { Placard }
import ./settings
import ./speaker

table Control | label: Str | keys: Literal | tip: Str {
  charge      | "Charge"   | "c"           | "Drag to paint charge, or hold still to pour it"
  toughen     | "Toughen"  | "t"           | "Drag to make walls that the lightning has to go round"
  trace       | "Trace"    | "r"           | "Point at a branch to see the charge that it carried"
  strike      | "Strike"   | "s"           | "Ground the edge that's nearest the charge"
  field       | "Field"    | "f"           | "Show lines of equal potential during a strike"
  sound       | "Sound"    | "m"           | "Hear the strike crackle"
  tour        | "Tour"     | "p"           | "Watch each design being painted and struck"
  new_slab    | "New slab" | "n"           | "Start again with a clear slab"
  undo        | "Undo"     | "u"           | "Bring back your last slab"
  about       | "About"    | "?"           | "What this is, and its keys"
}

const commands: List<shortcuts.Command<Control>> = Control.all.map(control => shortcuts.Command {
  id: control,
  label: control.label,
  keys: control.keys,
})

var listener = shortcuts.Listener()
var shows_placard = false

pub fn press_key(event: KeyEvent) {
  if @listener.press(event, commands) is some(control) and not event.repeat { use(control) }
}

fn use(control: Control) {
  match control {
    :charge => choose(:charge)
    :toughen => choose(:toughen)
    :trace => choose(:trace)
    :strike => exhibit.send(:strike)
    :field => settings.toggle_field()
    :sound => speaker.toggle()
    :tour if exhibit.is_touring => exhibit.send(:stop_tour)
    :tour => exhibit.replace_slab(:tour(:star))
    :new_slab => exhibit.replace_slab(:blank)
    :undo => exhibit.undo()
    :about => @shows_placard = true
  }
}

// A visitor who picks up a tool wants this slab to stay.
fn choose(tool: settings.Tool) {
  settings.choose(tool)
  exhibit.send(:stop_tour)
}

view Button(control: Control, children: view(), ...button) {
  <button
    data-tip={control.tip}
    data-tip-keys={control.keys.upper_ascii()}
    on.click={use(control)}
    ...
  >
    children()
    <span class="name">{control.label}</span>
  </button>
}

view Designs() {
  <menus.Menu class="ghost" data-tip="Start from a ready-made design">
    view label() {
      <Icon name={icons.shapes}/> <span class="name">"Designs"</span>
    }
    for design in Design.all {
      <menus.MenuItem on.click={exhibit.replace_slab(:design(design))}>
        {design.title}
      </menus.MenuItem>
    }
  </menus.Menu>
}

pub view Controls() {
  <footer>
    <div class="segmented" role="group" aria-label="Tool">
      <Button control={:charge} class="charge" aria-pressed={settings.tool == :charge}>
        <Icon name={icons.paintbrush}/>
      </Button>
      <Button control={:toughen} class="toughness" aria-pressed={settings.tool == :toughen}>
        <Icon name={icons.hexagon}/>
      </Button>
      <Button control={:trace} class="trace" aria-pressed={settings.tool == :trace}>
        <Icon name={icons.git_fork}/>
      </Button>
    </div>
    <input
      type="range"
      aria-label="Brush size"
      data-tip="Brush size"
      min="1"
      max="10"
      value={settings.brush_size}
      on.input={settings.set_brush_size(value)}
    />
    <Button control={:strike} class="primary"><Icon name={icons.zap}/></Button>
    <Button control={:field} class="ghost" aria-pressed={settings.shows_field}>
      <Icon name={icons.target}/>
    </Button>
    <Button control={:sound} class="ghost" aria-pressed={speaker.is_on}>
      <Icon name={if speaker.is_on { icons.volume_2 } else { icons.volume_x }}/>
    </Button>
    <Button control={:tour} class="ghost" aria-pressed={exhibit.is_touring}>
      <Icon name={icons.play}/>
    </Button>
    <Designs/>
    <Button control={:new_slab} class="ghost"><Icon name={icons.file_plus}/></Button>
    <Button control={:undo} class="ghost" disabled={not exhibit.can_undo}>
      <Icon name={icons.undo_2}/>
    </Button>
    <Button control={:about} class="ghost"><Icon name={icons.info}/></Button>
  </footer>
  if @shows_placard {
    <Placard on.close={@shows_placard = false}><shortcuts.Sheet commands={commands}/></Placard>
  }
}
