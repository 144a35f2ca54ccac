import icons
import widgets/dialog
import widgets/shortcuts
import ../rules/face { paces_to_read }
import ../rules/nearby_forks { max_setback }
import ../rules/sign { max_glance, max_slant }
import ../state/commands
import ./shapes { IconButton }

pub view Help() {
  var is_open = false

  <IconButton label="How it works" icon={icons.circle_question_mark} on.click={@is_open = true}/>
  if @is_open {
    <dialog.Dialog class="help" aria-label="How it works" on.close={@is_open = false}>
      <div class="detail-heading">
        <h2>"How it works"</h2>
        <IconButton label="Close help" icon={icons.x} on.click={@is_open = false}/>
      </div>
      <p>
        "A visitor is walked from every place to every other, by the shortest way. Before each fork, they need to read a sign that names where they're going."
      </p>
      <p>
        "To keep visitors off a path, pick it and turn on its switch. The map then shows it in purple, with a cross. They're sent by the way with the fewest meters of such paths, however far round that is."
      </p>
      <h3>"When a sign counts"</h3>
      <ul>
        <li>"It serves the nearest fork within {max_setback.to_fixed(0)} m."</li>
        <li>"The walker is in front of it, within {max_slant}° of square on."</li>
        <li>"It's within {max_glance}° of the way that they're heading."</li>
        <li>"It's near enough: each 10 mm of letter height carries 3 m."</li>
        <li>"No building, trees or rock are in the way."</li>
        <li>"All that holds for {paces_to_read} m of path. The green dots show where."</li>
      </ul>
      <h3>"Why a place can be left off"</h3>
      <p>
        "A sign names a place only once every later fork on the way there is signed too, so that nobody is led halfway. A step-free place is never signed by way of stairs."
      </p>
      <p>
        "Where forks are close, a sign may be read before one that it doesn't serve. An arrow that could send people astray there is left off. Moving the sign, or making its letters smaller, can bring it back."
      </p>
      <p>
        "A face has only so many lines. Main places get them first, then the nearest, then the first in the alphabet. Set the site's limit under Signs, and a sign's own in its settings. A place that has a range is signed only at forks that near to it, and the others aren't judged."
      </p>
      <h3>"Keys"</h3>
      <p>
        "Tab to the map for a crosshair. The arrow keys move it by 1 m, or 10 m with Shift. Enter clicks there, and Space starts and ends a drag."
      </p>
      <p>"Otherwise the arrow keys move what's selected, and Delete removes it."</p>
      <shortcuts.Sheet commands={commands.general}/>
    </dialog.Dialog>
  }
}
