import icons { Icon }
import widgets/menus
import ../samples/samples { Sample }
import ./editor
import ./output { OutputButtons }
import ./paste { PasteButton }

pub view Toolbar() {
  <header>
    <img src="/icon.svg" alt="" width="38" height="38"/>
    <hgroup>
      <h1>"Diagram for Fingertips"</h1>
      <p class="hint">"Turn a drawing into one that can be read by touch."</p>
    </hgroup>
    <div class="buttons">
      <button
        class="ghost icon"
        aria-label="Undo"
        data-tip="Undo"
        disabled={not editor.can_undo}
        on.click={editor.undo_change()}
      >
        <Icon name={icons.undo_2}/>
      </button>
      <button
        class="ghost icon"
        aria-label="Redo"
        data-tip="Redo"
        disabled={not editor.can_redo}
        on.click={editor.redo_change()}
      >
        <Icon name={icons.redo_2}/>
      </button>
      <SampleMenu/>
      <PasteButton/>
      <OutputButtons/>
    </div>
  </header>
}

view SampleMenu() {
  <menus.Menu>
    view label() { <Icon name={icons.map}/>"Samples" }
    for sample in Sample.all {
      <menus.MenuItem
        aria-label="Open {sample.title}"
        on.click={editor.open(sample.open().with_setup_of(editor.current))}
      >
        <span class="choice">{sample.title}<small>{sample.hint}</small></span>
      </menus.MenuItem>
    }
  </menus.Menu>
}
