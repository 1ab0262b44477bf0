// The part of Look back in which a shot is mended.
import icons { Icon }
import ../rules/goal
import ../rules/what_if { WhatIf }
import ../state/game
import ../state/look_back
import ../words
import ./slider { Slider }

pub view WhatIfPanel() {
  live have_cups_moved = look_back.replay?.shown.studio.cups != game.round.studio.cups

  <div id="what-if">
    <div class="row">
      <button
        class="small"
        aria-pressed={look_back.trial is not none}
        aria-describedby={if game.is_free_play { none } else { "cost" }}
        on.click={look_back.toggle_what_if()}
      >
        <Icon name={icons.lightbulb}/>"What if"
      </button>
      if not game.is_free_play {
        <small id="cost" class="muted">"What if counts as a hint."</small>
      } else if look_back.trial is not none and @have_cups_moved {
        <small class="muted">"Dashes show a cup’s new place."</small>
      }
    </div>
    if look_back.trial is some(trial) { <Trial trial={trial}/> }
  </div>
}

view Trial(trial: WhatIf) {
  // On a phone, there may be no room for this under what's above it.
  task show_all { Window.scroll_into_view("what-if") }

  <div class="trial">
    <div class="sliders">
      <Slider
        label="Wheel"
        amount={trial.rpm}
        shown="{trial.rpm} rpm"
        high={100}
        on.slide={look_back.try_out(WhatIf { ..trial, rpm: value })}
      />
      <Slider
        label="Turn"
        amount={trial.turn}
        shown={words.turn(trial.turn)}
        low={-180}
        high={180}
        on.slide={look_back.try_out(WhatIf { ..trial, turn: value })}
      />
    </div>
    if look_back.line is some(line) {
      <p id="outcome" role="status" class.is-good={goal.would_fill(game.round, line)}>
        {words.what_if(line, game.round)}
      </p>
    }
    <button class="primary small" on.click={look_back.use_shot()}>"Use this shot"</button>
  </div>
}
