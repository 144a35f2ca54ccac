import icons { Icon }
import uploads
import widgets/menus
import ../rules/example { huldufoss }
import ../rules/plan { empty_site }
import ../rules/words { site_name }
import ../state/commands
import ../state/document
import ../state/files
import ./help { Help }
import ./shapes { IconButton }

pub view TopBar() {
  <header class="top-bar">
    <span class="logo"><Icon name={icons.signpost}/></span>
    <h1 class="wide-only">"Visitor Sign Placer"</h1>
    <input
      class="site-name"
      aria-label="Site name"
      maxlength="60"
      value={document.current.title}
      on.focus={document.finish_adjusting()}
      on.input={document.adjust(:title, plan => plan.title = value)}
    />
    <IconButton
      label="Undo"
      icon={icons.undo_2}
      disabled={not document.can_undo}
      on.click={commands.run(:undo)}
    />
    <IconButton
      label="Redo"
      icon={icons.redo_2}
      disabled={not document.can_redo}
      on.click={commands.run(:redo)}
    />
    <menus.Menu class="ghost" aria-label="New">
      view label() {
        <Icon name={icons.file_plus}/><span class="wide-only">"New"</span>
      }
      <menus.MenuItem on.click={files.switch_to(empty_site())}>"Empty site"</menus.MenuItem>
      <menus.MenuItem on.click={files.switch_to(huldufoss())}>"Example waterfall"</menus.MenuItem>
      for i, plan in document.earlier_plans key i {
        places = plan.network.places.size.with_noun("place", "places")
        <menus.MenuItem on.click={files.switch_to(plan)}>
          "Back to {site_name(plan)} ({places}, {plan.signs.size.with_noun("sign", "signs")})"
        </menus.MenuItem>
      }
    </menus.Menu>
    <uploads.FileButton
      class="ghost"
      aria-label="Open"
      accept=".json"
      multiple={false}
      on.files={for file in value { files.open_plan(file) }}
    >
      <Icon name={icons.folder_open}/><span class="wide-only">"Open"</span>
    </uploads.FileButton>
    <button class="ghost" aria-label="Save a copy" on.click={files.download_plan()}>
      <Icon name={icons.save}/><span class="wide-only">"Save a copy"</span>
    </button>
    <Help/>
  </header>
}
