import icons { Icon }
import widgets/menus
import ../examples { Example }
import ../state/commands
import ../state/opening
import ../state/survey
import ../units { System }
import ./open_dialog { OpenDialog }
import ./toolbar { IconButton }

pub view Masthead() {
  var is_opening = false

  <header class="masthead">
    <img src="/level.svg" alt="" width="34" height="34"/>
    <h1>"Slide the Straightedge"</h1>
    <IconButton
      label="How it measures"
      icon={icons.circle_question_mark}
      on.click={commands.set_help(true)}
    />
    <div class="segmented" role="group" aria-label="Units">
      for system in System.all {
        <button aria-pressed={system == survey.system} on.click={survey.set_system(system)}>
          {system.title}
        </button>
      }
    </div>
    <menus.Menu class="ghost">
      view label() { "Examples" <Icon name={icons.chevron_down}/> }
      for example in Example.all {
        <menus.MenuItem on.click={open_example(example)}>{example.title}</menus.MenuItem>
      }
    </menus.Menu>
    <button class="primary" on.click={@is_opening = true}>
      <Icon name={icons.folder_open}/>"Open heights"
    </button>
  </header>
  if @is_opening { <OpenDialog on.close={@is_opening = false}/> }
}

action open_example(example: Example) {
  skip if running

  _ = await opening.open(:example(example))
}
