// The settings of whatever is selected.
import icons { Icon }
import ../rules/area { Area, max_width, min_width }
import ../rules/item { Item }
import ../rules/nearby_forks { fork_served }
import ../rules/network { Link }
import ../rules/plan { Plan, SignId }
import ../rules/sign { Sign, max_letter_mm, min_letter_mm }
import ../rules/words { compass, node_name }
import ../state/commands
import ../state/document
import ../state/editor
import ./boards { SignFaces }
import ./gap_list { GapsAt }
import ./limit_field { LimitField }
import ./node_settings { NodeSettings }
import ./shapes { IconButton, Switch }

fn title_of(plan: Plan, item: Item) -> Text {
  match item {
    :node(node) => node_name(plan.network, node)
    :path(link) => "Path, {plan.network.line_of(link).length().to_fixed(0)} m"
    :sign(id) => "Sign {id}"
    :area(position) => plan.areas[position].ground.label
  }
}

pub view Inspector(item: Item) {
  if not item.is_in(document.current) { return }

  // Here the arrow keys work the sliders, and don't move the item.
  <div
    class="findings-body inspector"
    on.keydown={if event.key.starts_with("Arrow") { event.stop_propagation() }}
  >
    <div class="detail-heading">
      <h2>{title_of(document.current, item)}</h2>
      <button class="ghost small" on.click={commands.run(:remove)}>
        <Icon name={icons.trash_2}/>"Delete"
      </button>
      <IconButton label="Close" icon={icons.x} on.click={editor.select(none)}/>
    </div>
    match item {
      :node(node) => <NodeSettings node={node}/>
      :path(link) => <PathSettings link={link}/>
      :sign(id) => <SignSettings id={id} sign={document.current.signs[id]}/>
      :area(position) => <AreaSettings position={position} area={document.current.areas[position]}/>
    }
  </div>
}

view Slider(label: Str, reading: Str, low: Int, high: Int, amount: Int, on.slide: Int) {
  <label class="slider">
    <span>{label}<output>{reading}</output></span>
    <input
      type="range"
      aria-label={label}
      min={low}
      max={high}
      value={amount}
      on.input={on.slide(value)}
      on.change={document.finish_adjusting()}
    />
  </label>
}

view SignSettings(id: SignId, sign: Sign) {
  <Slider
    label="Facing"
    reading="{sign.facing}°, {compass(sign.facing)}"
    low={0}
    high={359}
    amount={sign.facing}
    on.slide={document.adjust(:facing(id), plan => plan.signs[id].facing = value)}
  />
  <Slider
    label="Letter height"
    reading="{sign.letter_mm} mm, read from {sign.reach().to_fixed(1)} m"
    low={min_letter_mm}
    high={max_letter_mm}
    amount={sign.letter_mm}
    on.slide={document.adjust(:letters(id), plan => plan.signs[id].letter_mm = value)}
  />
  <Switch
    label="Write on the back too"
    is_on={sign.is_two_sided}
    on.flip={document.change(plan => plan.signs[id].is_two_sided = value)}
  />
  <LimitField
    limit={sign.own_limit}
    site={document.current.line_limit}
    on.pick={document.change(plan => plan.signs[id].own_limit = value)}
  />
  <SignFaces id={id} sign={sign}/>
  if fork_served(document.current.network, sign) is some(fork) { <GapsAt fork={fork}/> }
}

view PathSettings(link: Link) {
  <Switch
    label="Has stairs"
    is_on={document.current.network.paths.get(link) == :stairs}
    on.flip={document.change(
      plan => plan.network.join(link.low, link.high, if value { :stairs } else { :level })
    )}
  />
  <p class="muted">"A step-free place is never signed along a path that has stairs."</p>
  <Switch
    label="Keep visitors off it"
    is_on={document.current.network.marked.has(link)}
    on.flip={document.change(plan => plan.network.set_marked(link, value))}
  />
  <p class="muted">"Visitors are then sent the other way round, unless it can't be avoided."</p>
  <p class="trips-along" role="status">
    "{document.findings.trips_along(link).with_noun("trip goes", "trips go")} along it."
  </p>
}

view AreaSettings(position: Size, area: Area) {
  <Slider
    label="Width"
    reading="{area.width} m"
    low={min_width}
    high={max_width}
    amount={area.width}
    on.slide={document.adjust(:width(position), plan => plan.areas[position].width = value)}
  />
  <p class="muted">
    if area.ground.blocks_view {
      "It hides any sign behind it."
    } else {
      "Signs can be read across it."
    }
    " Drag it to move it, or drag its ends to stretch and turn it."
  </p>
}
