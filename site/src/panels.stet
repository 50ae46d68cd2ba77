// The panels that float over the street.
import icons { Icon }
import ./best
import ./flight { tosses_until_tired }
import ./game
import ./hand
import ./marker { Kind }
import ./marker_art { MarkerArt }
import ./players { misses_allowed }
import ./session
import ./turn
import ./wording { meters, news_from_elsewhere, news_of }

pub view Scoreboard() {
  <dl class="panel scoreboard">
    <div class="claimed"><dt>"Claimed"</dt><dd>{meters(game.player.score())}</dd></div>
    <div class="misses">
      <dt>"Misses"</dt>
      <dd><Misses count={game.player.misses()}/></dd>
    </div>
    <div class="arm" data-tip="Each toss tires her arm, and makes her aim sway more.">
      <dt>"Arm"</dt>
      <dd>
        <progress
          aria-label="How steady her arm is"
          max={tosses_until_tired}
          value={max(tosses_until_tired - game.player.tosses.size, 0)}
        ></progress>
      </dd>
    </div>
    <div class="best"><dt>"Best"</dt><dd>{meters(best.centimeters)}</dd></div>
  </dl>
}

pub view Misses(count: Int) {
  <span class="sr-only">"{count} of {misses_allowed}"</span>
  for i in 0..misses_allowed {
    if i < count {
      <span class="miss used"><Icon name={icons.x}/></span>
    } else {
      <span class="miss"></span>
    }
  }
}

pub view Announcement() {
  live news = news_of(game.run, turn.is_walled_in)

  <div class="announcement" class.of-match={game.is_match} role="status">
    if turn.is_between_tosses {
      <p class="panel tone-{@news.verdict.tone.name}">
        if session.went_on_elsewhere { <b>{news_from_elsewhere}</b> }
        <strong>
          if @news.whose_toss is some(whose) { <span class="whose">{whose}</span> }
          {@news.verdict.headline}
        </strong>
        <span>{@news.verdict.detail}</span>
        if @news.way_ahead is some(way_ahead) { <em>{way_ahead}</em> }
      </p>
    }
  </div>
}

table character(kind: Kind) -> Str {
  :beanbag => "Short, and stops dead"
  :stone   => "Slides straight on"
  :cap     => "Skates far, curls right"
}

pub view Pocket() {
  <div class="pocket" role="group" aria-label="What to toss">
    for kind in Kind.all {
      <button
        class="plain panel"
        aria-label={kind.label}
        aria-pressed={hand.kind == kind}
        on.click={hand.pick(kind)}
      >
        <svg viewBox="-54 -54 108 108" aria-hidden="true"><MarkerArt kind={kind}/></svg>
        <strong>{kind.label}</strong>
        <small>{character(kind)}</small>
      </button>
    }
  </div>
}
