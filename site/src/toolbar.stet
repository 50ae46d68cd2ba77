// The buttons in the top corner.
import icons { Icon }
import widgets/dialog
import ./game
import ./help { Help }
import ./session
import ./sound

pub view Toolbar() {
  var shows_help = false
  live company: Text = if game.is_match { "Play alone" } else { "Play with friends" }

  fn close_help() {
    @shows_help = false
    Window.focus("scene")
  }

  <button
    class="plain panel company"
    class.in-match={game.is_match}
    aria-label={@company}
    on.click={await change_company()}
  >
    <Icon name={if game.is_match { icons.user } else { icons.users }}/><span>{@company}</span>
  </button>
  <div class="toolbar">
    <button class="plain panel" aria-label="New course" on.click={await start_over()}>
      <Icon name={icons.shuffle}/><span>"New course"</span>
    </button>
    <button
      class="plain panel"
      aria-label="Sound"
      data-tip="Sound"
      aria-pressed={sound.is_on}
      on.click={sound.toggle()}
    >
      <Icon name={if sound.is_on { icons.volume_2 } else { icons.volume_x }}/>
    </button>
    <button
      class="plain panel"
      aria-label="How to play"
      data-tip="How to play"
      on.click={@shows_help = true}
    >
      <Icon name={icons.circle_question_mark}/>
    </button>
  </div>
  if @shows_help { <Help on.close={close_help()}/> }
}

fn start_over() {
  detail = if game.is_match {
    "It will be forgotten, and the same players will start on another course."
  } else {
    "What you've claimed so far still counts toward your best."
  }

  await session.start_another_course_if(
    () => not game.is_under_way or await agrees_to_leave(detail)
  )
}

fn change_company() {
  detail = "This browser couldn't save its last toss, so it won't come back as it is now."
  if session.could_be_lost and not await agrees_to_leave(detail) { return }
  if game.is_match { session.play_alone() } else { session.choose_players() }
}

fn agrees_to_leave(detail: Str) -> Bool {
  agrees = await dialog.confirm(
    session.leaving_question,
    detail: detail,
    accept: "Leave it",
    decline: "Keep hopping",
  )
  if not agrees { Window.focus("scene") }
  agrees
}
