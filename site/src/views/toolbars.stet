// The controls that float over the map.
import icons { Icon }
import ../state/camera
import ../state/commands
import ../state/crosshair
import ../state/editor { Tool }
import ./shapes { IconButton }

fn icon_of(tool: Tool) -> icons.Drawing {
  match tool {
    :select => icons.mouse_pointer_2
    :path => icons.waypoints
    :stairs => icons.chart_no_axes_column_increasing
    :place => icons.map_pin
    :sign => icons.signpost
    :building => icons.house
    :trees => icons.trees
    :rock => icons.mountain
    :water => icons.droplets
  }
}

table hint(tool: Tool, has_pen: Bool) -> Str {
  :select          | _     => "Click anything to change it. Drag a sign or a fork to move it."
  :path or :stairs | false => "Click where it starts. Paths that touch or cross are joined."
  :path or :stairs | true  => "Click each bend. To finish, click the last one again or press Esc."
  :place           | _     => "Click a path to mark a destination there."
  :sign            | _     => "Click beside a fork, or drag the way that the sign should face."
  :building        | _     => "Drag from corner to corner. Buildings hide signs."
  :trees or :rock  | _     => "Drag along its length. Trees and rock hide signs."
  :water           | _     => "Drag downstream. Water that crosses rock becomes a waterfall."
}

pub view Tools() {
  <div class="overlay tools" role="group" aria-label="Tools">
    for tool in Tool.all {
      <button
        class="plain"
        aria-pressed={editor.tool == tool}
        on.click={commands.run(:pick_up(tool))}
      >
        <Icon name={icon_of(tool)}/>{tool.label}
      </button>
    }
  </div>
  <p class="overlay hint">
    {hint(editor.tool, editor.pen is not none)}
    if crosshair.at is not none {
      <br/>"Arrow keys aim. Enter clicks. Space starts and ends a drag."
    }
  </p>
}

const bar_lengths: List<Int> = [1, 2, 5, 10, 20, 50, 100, 200, 500]

pub view Zoom() {
  live meters = bar_lengths.last_where(length => F64(length) / camera.pixel <= 110.0) else 1

  <div class="overlay zoom">
    <IconButton
      label="Show where signs can be read"
      icon={icons.eye}
      aria-pressed={editor.shows_sightlines}
      on.click={editor.toggle_sightlines()}
    />
    <IconButton label="Zoom in" icon={icons.plus} on.click={commands.run(:zoom(1.5))}/>
    <IconButton label="Zoom out" icon={icons.minus} on.click={commands.run(:zoom(1.0 / 1.5))}/>
    <IconButton label="Show the whole site" icon={icons.maximize} on.click={commands.run(:fit)}/>
  </div>
  <div class="overlay scale-bar" style.width="{F64(@meters) / camera.pixel}px">"{@meters} m"</div>
}
