// The buttons in the top corner.
import icons { Icon }
import widgets/dialog
import ./game
import ./help { Help }
import ./sound

pub view Toolbar() {
  var shows_help = false

  fn close_help() {
    @shows_help = false
    Window.focus("scene")
  }

  <div class="toolbar">
    <button class="plain panel" aria-label="New course" on.click={await start_over()}>
      <Icon name={icons.shuffle}/><span>"New course"</span>
    </button>
    <button
      class="plain panel"
      aria-label="Sound"
      data-tip="Sound"
      aria-pressed={sound.is_on}
      on.click={sound.toggle()}
    >
      <Icon name={if sound.is_on { icons.volume_2 } else { icons.volume_x }}/>
    </button>
    <button
      class="plain panel"
      aria-label="How to play"
      data-tip="How to play"
      on.click={@shows_help = true}
    >
      <Icon name={icons.circle_question_mark}/>
    </button>
  </div>
  if @shows_help { <Help on.close={close_help()}/> }
}

fn start_over() {
  if game.is_under_way {
    detail = "What you've claimed so far still counts toward your best."
    if not await dialog.confirm(
      "Leave this run?",
      detail: detail,
      accept: "Leave it",
      decline: "Keep hopping",
    ) {
      Window.focus("scene")
      return
    }
  }

  game.start(game.any_course())
}
