// The dialog that starts a match, or continues the one that's kept on this course.
import widgets/dialog
import ./bookmark { Bookmark }
import ./clicks { once_only }
import ./game
import ./kept { Attempt }
import ./lineup {
  Color, Friend, fewest_players, line_up, most_players, name_for_seat, objection_to,
}
import ./run { Run }
import ./session
import ./wording { meters, news_from_elsewhere }

pub view WhoPlays() {
  var kept_match = kept.bring_back_or_drop(:for_match(game.course_number))
  var bookmark = Bookmark(:for_match(game.course_number), @kept_match)
  var is_replacing = false

  fn continue_match() {
    session.open(@bookmark.catch_up() else @kept_match else panic("only a kept match is offered"))
  }

  fn replace_match() {
    if @bookmark.catch_up() is some(later) { return ask_again_about(later) }
    @is_replacing = true
  }

  fn start_match(friends: List<Friend>) {
    if @bookmark.catch_up() is some(later) { return ask_again_about(later) }
    @bookmark.forget()
    session.start_match(friends)
  }

  fn ask_again_about(later: Attempt) {
    @kept_match = later
    @is_replacing = false
  }

  <dialog.Dialog
    class="who-plays"
    aria-label="Play with friends"
    on.close={session.stop_choosing_players()}
  >
    if @kept_match is some(attempt) and not @is_replacing {
      <KeptMatch
        run={attempt.run}
        went_on_elsewhere={@bookmark.went_on_elsewhere}
        on.resume={continue_match()}
        on.replace={replace_match()}
      />
    } else {
      <Names on.start={start_match(value)}/>
    }
  </dialog.Dialog>
}

view KeptMatch(run: Run, went_on_elsewhere: Bool, on.resume, on.replace) {
  <div class="stack">
    <h2>"Course {game.course_number} has a {if run.is_over() { "finished " } else { "" }}match"</h2>
    if went_on_elsewhere { <p role="alert">{news_from_elsewhere}</p> }
    <p>{run.players.map(it => "{it.friend.name} has {meters(it.score())}.").join(" ")}</p>
    <footer class="row">
      <button class="primary" autofocus on.click={on.resume()}>"Continue it"</button>
      <button on.click={once_only(event, () => on.replace())}>"Replace it"</button>
      <button on.click={session.stop_choosing_players()}>"Cancel"</button>
    </footer>
  </div>
}

view Names(on.start: List<Friend>) {
  var count = fewest_players
  var typed: List<Text> = List.filled(most_players, "")
  var has_tried = false
  live friends = line_up(@typed[..@count])
  live objection = objection_to(@friends)

  <form on.submit={if @objection is none { on.start(@friends) } else { @has_tried = true }}>
    <h2>"Who's playing?"</h2>
    <div class="segmented" role="group" aria-label="How many players">
      for choice in fewest_players..=most_players {
        <button type="button" aria-pressed={choice == @count} on.click={@count = choice}>
          "{choice} players"
        </button>
      }
    </div>
    <div class="names">
      for seat in 0..@count {
        <input
          aria-label="{name_for_seat(seat)}'s name"
          placeholder={name_for_seat(seat)}
          autocomplete="off"
          autofocus={seat == 0}
          style.--paint={Color.all[seat].paint}
          value={edit @typed[seat]}
        />
      }
    </div>
    if @has_tried and @objection is some(reason) { <p role="alert">{reason}</p> }
    <footer class="row">
      <button class="primary">"Start the match"</button>
      <button type="button" on.click={session.stop_choosing_players()}>"Cancel"</button>
    </footer>
  </form>
}
