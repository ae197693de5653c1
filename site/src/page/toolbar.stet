import icons { Icon }
import widgets/floating
import widgets/menus
import widgets/shortcuts
import ./airspace
import ./commands
import ./editor { Tool }
import ./pen
import ./state { Pace }

table icon_of(tool: Tool) -> icons.Drawing {
  :route  => icons.spline
  :hold   => icons.pill
  :runway => icons.plane_landing
  :shape  => icons.hand
  :erase  => icons.eraser
}

pub view Toolbar() {
  <div class="dock">
    <p id="pen-hint">{pen.hint}</p>
    <p id="hint">{editor.tool.hint}</p>
    <div class="bars">
      <Tools/>
      <div class="glass bar" role="group" aria-label="Time and history">
        <History/>
        <Paces/>
        <More/>
      </div>
    </div>
  </div>
}

view Tools() {
  <div class="glass bar" role="group" aria-label="Tools">
    for tool in Tool.all {
      <button class="ghost tool" aria-pressed={tool == editor.tool} on.click={editor.choose(tool)}>
        <Icon name={icon_of(tool)}/>
        <span>{tool.label}</span>
      </button>
    }
  </div>
}

view History() {
  live can_undo = airspace.history.can_undo()
  live can_redo = airspace.history.can_redo()

  <IconButton
    label="Undo"
    icon={icons.undo_2}
    disabled={not @can_undo}
    on.click={airspace.step_back()}
  />
  <IconButton
    label="Redo"
    icon={icons.redo_2}
    disabled={not @can_redo}
    on.click={airspace.step_forward()}
  />
}

view Paces() {
  <IconButton
    label={if state.is_paused { "Play" } else { "Pause" }}
    icon={if state.is_paused { icons.play } else { icons.pause }}
    on.click={state.toggle_pause()}
  />
  for pace in Pace.all {
    <button class="ghost pace" aria-pressed={pace == state.pace} on.click={state.set_pace(pace)}>
      "×{pace.rate}"
    </button>
  }
}

view More() {
  <menus.Menu
    class="ghost icon"
    aria-label="More"
    placement={floating.Placement { side: :top, align: :end }}
  >
    view label() { <Icon name={icons.ellipsis}/> }
    for command in commands.in_menu key command.label {
      <menus.MenuItem aria-label={command.label} on.click={commands.run(command.id)}>
        {command.label}
        <shortcuts.KeyCaps keys={command.keys}/>
      </menus.MenuItem>
    }
  </menus.Menu>
}

pub view IconButton(label: Str, icon: icons.Drawing, ...button) {
  <button class="ghost icon" aria-label={label} data-tip={label} ...><Icon name={icon}/></button>
}
