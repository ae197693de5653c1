import icons { Icon }
import ./editor { Tool }
import ./state

table icon_of(tool: Tool) -> icons.Drawing {
  :route  => icons.spline
  :hold   => icons.pill
  :runway => icons.plane_landing
  :shape  => icons.hand
  :erase  => icons.eraser
}

pub view Toolbar() {
  <div class="dock">
    <p id="hint">{editor.tool.hint}</p>
    <div class="glass tools" role="toolbar" aria-label="Tools">
      for tool in Tool.all {
        <button
          class="ghost tool"
          aria-pressed={tool == editor.tool}
          on.click={editor.choose(tool)}
        >
          <Icon name={icon_of(tool)}/>
          <span>{tool.label}</span>
        </button>
      }
      <hr/>
      <IconButton
        label="Undo"
        icon={icons.undo_2}
        disabled={not editor.history.can_undo()}
        on.click={editor.step_back()}
      />
      <IconButton
        label="Redo"
        icon={icons.redo_2}
        disabled={not editor.history.can_redo()}
        on.click={editor.step_forward()}
      />
      <hr/>
      <IconButton
        label={if state.is_paused { "Play" } else { "Pause" }}
        icon={if state.is_paused { icons.play } else { icons.pause }}
        on.click={state.toggle_pause()}
      />
    </div>
  </div>
}

pub view IconButton(label: Str, icon: icons.Drawing, ...button) {
  <button class="ghost icon" aria-label={label} data-tip={label} ...><Icon name={icon}/></button>
}
