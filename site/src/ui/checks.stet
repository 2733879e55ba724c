// The warnings, and what they add up to.
import icons { Icon }
import ../layout/crossings { Crossing }
import ../layout/warnings { Warning }
import ./clicks
import ./editor

// With more than this at once, the list and the sheet would be too busy to help.
const batch_size = 30

var wanted = batch_size

pub live shown = warnings.shown(editor.problems, @wanted)

pub view Checks() {
  count = editor.problems.size

  <section aria-label="Warnings">
    <p class="verdict" class.troubled={count > 0} class.idle={editor.is_blank} role="status">
      if count > 0 {
        <Icon name={icons.triangle_alert}/>"{count.with_noun("thing", "things")} to look at"
      } else if editor.is_blank {
        "Nothing to check yet"
      } else {
        <Icon name={icons.circle_check}/>"No crowding and no clashes"
      }
    </p>
    if count == 0 {
      <p class="hint">
        "Gaps that are too tight, neighbors that share a texture and keys with no room will be listed here, and ringed on the sheet."
      </p>
    } else {
      <div class="scroller">
        <ol>
          for index, warning in @shown key index { <Item number={index + 1} warning={warning}/> }
        </ol>
        <p class="more" aria-hidden="true"><Icon name={icons.chevrons_down}/>"Scroll for more"</p>
      </div>
    }
    if count > @shown.size {
      <div class="spread">
        <p class="hint">"These are the first {@shown.size}. Try keeping fewer parts."</p>
        <button class="small" on.click={@wanted = @shown.size + batch_size}>"Show more"</button>
      </div>
    }
  </section>
}

fn add_doorway(crossing: Crossing) {
  editor.add(editor.board.doorway_for(crossing)) catch e { editor.explain(e) }
}

view Item(number: Int, warning: Warning) {
  <li>
    <button id="warning-{number}" class="plain" on.click={editor.select(warning.parts)}>
      <span class="pin">"{number}"</span>
      <strong>{warning.kind.title}</strong>
      <span class="message">{warning.message}</span>
      if warning.crossing is none { <span class="hint">{warning.kind.advice}</span> }
    </button>
    // This advice can be taken at once, so it's a button.
    if warning.crossing is some(crossing) {
      <button
        class="small remedy"
        aria-describedby="warning-{number}"
        on.click={clicks.once(event, () => add_doorway(crossing))}
      >
        {warning.kind.advice}
      </button>
    }
  </li>
}
