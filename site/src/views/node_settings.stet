// The settings of a place, a fork or a bend.
import unicode
import ../rules/junctions { sweep }
import ../rules/network { NodeId }
import ../rules/place { Name, Place, SigningRange, Symbol, max_name_length, max_range, min_range }
import ../state/document
import ../state/editor
import ./gap_list { GapsAt }
import ./shapes { Switch, SymbolIcon }

fn store(node: NodeId, place: Place) {
  document.change(plan => _ = plan.network.set_place(node, place))
}

fn remove_place(node: NodeId) {
  document.change(plan => {
    plan.network.remove_place(node)
    sweep(edit plan.network)
  })

  editor.forget_missing()
}

pub view NodeSettings(node: NodeId) {
  if document.current.network.places.get(node) is some(place) {
    <NameField node={node} place={place}/>
    <div class="symbols" role="group" aria-label="Symbol">
      for symbol in Symbol.all {
        <button
          class="ghost icon"
          aria-label="{symbol.label} symbol"
          data-tip={symbol.label}
          aria-pressed={place.symbol == symbol}
          on.click={store(node, Place { ..place, symbol })}
        >
          <SymbolIcon symbol={symbol}/>
        </button>
      }
    </div>
    <Switch
      label="Step-free: never sign it by stairs"
      is_on={place.is_step_free}
      on.flip={store(node, Place { ..place, is_step_free: value })}
    />
    <Switch
      label="Main: give it a line before other places"
      is_on={place.is_main}
      on.flip={store(node, Place { ..place, is_main: value })}
    />
    <RangeField node={node} place={place}/>
    faces = document.findings.signage.boards.count(board => board.names(node))
    <p class="muted">"It's named on {faces.with_noun("face", "faces")}."</p>
    <button on.click={remove_place(node)}>"Remove the place, and keep its paths"</button>
  } else {
    <button on.click={editor.add_place(document.current.network.nodes[node])}>
      "Make this a place"
    </button>
  }
  <GapsAt fork={node}/>
}

// Each usable name is saved as it's typed. While the field is blank or has another place's name,
// the place goes back to the name that it had before the typing began.
view NameField(node: NodeId, place: Place) {
  var typed: Text? = none
  var original: Name = place.name
  var problem = ""

  fn rename(text: Str) {
    if @typed is none {
      @original = place.name
      document.finish_adjusting()
    }

    @typed = text
    name = Name.of(unicode.trim(text))
    is_taken = (document.current.network.place_named(unicode.trim(text)) else node) != node
    @problem = if name is none {
      "A place needs a name."
    } else if is_taken {
      "Another place has that name."
    } else {
      ""
    }

    kept = if is_taken { @original } else { name else @original }
    document.adjust(:name(node), plan => _ =
      plan.network.set_place(node, Place { ..place, name: kept }))
  }

  <label>
    "Name"
    <input
      maxlength={max_name_length}
      value={@typed else place.name}
      on.input={rename(value)}
      on.blur={(@typed, @problem) = (none, "")}
    />
  </label>
  <small class="danger field-problem" role="alert">{@problem}</small>
}

// As with a name, each usable range is saved as it's typed, and any other text puts the old one
// back.
view RangeField(node: NodeId, place: Place) {
  var typed: Text? = none
  var original = place.range
  var is_refused = false

  fn set_range(text: Str) {
    if @typed is none {
      @original = place.range
      document.finish_adjusting()
    }

    @typed = text
    entered = if text.trim().to_int() is some(meters) { SigningRange.of(meters) } else { none }
    @is_refused = entered is none and not text.is_blank()
    range = if @is_refused { @original } else { entered }
    document.adjust(:range(node), plan => _ =
      plan.network.set_place(node, Place { ..place, range }))
  }

  <label>
    "Sign it within"
    <span class="input">
      <input
        aria-label="Sign it within"
        inputmode="numeric"
        placeholder="any distance"
        value={@typed else (place.range.map(meters => "{meters}") else "")}
        on.input={set_range(value)}
        on.blur={(@typed, @is_refused) = (none, false)}
      />
      <span>"m"</span>
    </span>
  </label>
  <small class="danger field-problem" role="alert">
    if @is_refused {
      "Give whole meters from {min_range} to {max_range.with_commas()}, or leave it blank."
    }
  </small>
}
