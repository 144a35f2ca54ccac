// The settings of a place, a fork or a bend.
import unicode
import ../rules/junctions { sweep }
import ../rules/network { NodeId }
import ../rules/place { Name, Place, SigningRange, Symbol, max_name_length, max_range, min_range }
import ../state/document
import ../state/editor
import ./gap_list { GapsAt }
import ./shapes { Switch, SymbolIcon }

fn store(node: NodeId, place: Place) {
  document.change(plan => _ = plan.network.set_place(node, place))
}

fn remove_place(node: NodeId) {
  document.change(plan => {
    plan.network.remove_place(node)
    sweep(edit plan.network)
  })

  editor.forget_missing()
}

pub view NodeSettings(node: NodeId) {
  if document.current.network.places.get(node) is some(place) {
    <NameField node={node} place={place}/>
    <div class="symbols" role="group" aria-label="Symbol">
      for symbol in Symbol.all {
        <button
          class="ghost icon"
          aria-label="{symbol.label} symbol"
          data-tip={symbol.label}
          aria-pressed={place.symbol == symbol}
          on.click={store(node, Place { ..place, symbol })}
        >
          <SymbolIcon symbol={symbol}/>
        </button>
      }
    </div>
    <Switch
      label="Step-free: never sign it by stairs"
      is_on={place.is_step_free}
      on.flip={store(node, Place { ..place, is_step_free: value })}
    />
    <Switch
      label="Main: give it a line before other places"
      is_on={place.is_main}
      on.flip={store(node, Place { ..place, is_main: value })}
    />
    <RangeField node={node} place={place}/>
    faces = document.findings.signage.boards.count(board => board.names(node))
    <p class="muted">"It's named on {faces.with_noun("face", "faces")}."</p>
    <button on.click={remove_place(node)}>"Remove the place, and keep its paths"</button>
  } else {
    <button on.click={editor.add_place(document.current.network.nodes[node])}>
      "Make this a place"
    </button>
  }
  <GapsAt fork={node}/>
}

// What some typed text is good for: a setting's value, or only a message that says why not.
type Entry<T> = usable(T) | refused(Text)

fn name_from(node: NodeId, text: Str) -> Entry<Name> {
  name = Name.of(unicode.trim(text)) else return :refused("A place needs a name.")
  is_taken = (document.current.network.place_named(name) else node) != node
  if is_taken { :refused("Another place has that name.") } else { :usable(name) }
}

fn range_from(text: Str) -> Entry<SigningRange?> {
  if text.is_blank() { return :usable(none) }
  if text.trim().to_int() is some(meters) and SigningRange.of(meters) is some(range) {
    return :usable(range)
  }

  :refused("Give whole meters from {min_range} to {max_range.with_commas()}, or leave it blank.")
}

// A field whose value is saved as it's typed. While its text is refused, the value goes back to
// what it was before the typing began.
helper typing<T: Copy + Owned>(saved: T) {
  var original = saved

  pub var typed: Text? = none
  pub var problem = ""

  // Returns the value to save.
  pub fn enter(text: Str, entry: Entry<T>) -> T {
    if @typed is none {
      @original = saved
      document.finish_adjusting()
    }

    @typed = text
    @problem = if entry is :refused(why) { why } else { "" }
    if entry is :usable(value) { value } else { @original }
  }

  pub fn leave() { (@typed, @problem) = (none, "") }
}

view NameField(node: NodeId, place: Place) {
  live field = typing(place.name)

  fn rename(text: Str) {
    name = @field.enter(text, name_from(node, text))
    document.adjust(:name(node), plan => _ = plan.network.set_place(node, Place { ..place, name }))
  }

  <label>
    "Name"
    <input
      maxlength={max_name_length}
      value={@field.typed else place.name}
      on.input={rename(value)}
      on.blur={@field.leave()}
    />
  </label>
  <small class="danger field-problem" role="alert">{@field.problem}</small>
}

view RangeField(node: NodeId, place: Place) {
  live field = typing(place.range)

  fn set_range(text: Str) {
    range = @field.enter(text, range_from(text))
    document.adjust(:range(node), plan => _ =
      plan.network.set_place(node, Place { ..place, range }))
  }

  <label>
    "Sign it within"
    <span class="input">
      <input
        aria-label="Sign it within"
        inputmode="numeric"
        placeholder="any distance"
        value={@field.typed else (place.range.map(meters => "{meters}") else "")}
        on.input={set_range(value)}
        on.blur={@field.leave()}
      />
      <span>"m"</span>
    </span>
  </label>
  <small class="danger field-problem" role="alert">{@field.problem}</small>
}
