import icons { Icon }
import ../state/commands
import ../state/document
import ./shapes { IconButton }

pub view TopBar() {
  <header class="top-bar">
    <span class="logo"><Icon name={icons.signpost}/></span>
    <h1 class="wide-only">"Visitor Sign Placer"</h1>
    <input
      class="site-name"
      aria-label="Site name"
      maxlength="60"
      value={document.current.title}
      on.focus={document.finish_adjusting()}
      on.input={document.adjust(plan => plan.title = value)}
    />
    <IconButton
      label="Undo"
      icon={icons.undo_2}
      disabled={not document.can_undo}
      on.click={commands.run(:undo)}
    />
    <IconButton
      label="Redo"
      icon={icons.redo_2}
      disabled={not document.can_redo}
      on.click={commands.run(:redo)}
    />
  </header>
}
