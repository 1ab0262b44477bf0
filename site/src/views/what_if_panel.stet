// The part of Look back in which a shot is mended.
import icons { Icon }
import ../rules/cups { Cups }
import ../rules/goal
import ../rules/marble { Marble }
import ../rules/what_if { WhatIf }
import ../state/coach
import ../state/dialogs
import ../state/game
import ./slider { Slider }

// `line` is the trial's, and `cups_then` are the cups that the replay shows.
pub view WhatIfPanel(edit trial: WhatIf?, line: Marble?, cups_then: Cups, on.toggle) {
  live have_cups_moved = cups_then != game.round.studio.cups

  <div id="what-if">
    <div class="row">
      <button
        class="small"
        aria-pressed={@trial is not none}
        aria-describedby={if game.is_free_play { none } else { "cost" }}
        on.click={on.toggle()}
      >
        <Icon name={icons.lightbulb}/>"What if"
      </button>
      if not game.is_free_play {
        <small id="cost" class="muted">"What if counts as a hint."</small>
      } else if @trial is not none and @have_cups_moved {
        <small class="muted">"Dashes show a cup’s new place."</small>
      }
    </div>
    if @trial is some(trial) {
      <Trial trial={trial} line={line} on.try_out={@trial = value}/>
    }
  </div>
}

view Trial(trial: WhatIf, line: Marble?, on.try_out: WhatIf) {
  // On a phone, there may be no room for this under what's above it.
  task show_all { Window.scroll_into_view("what-if") }

  fn use_shot() {
    game.set_up(trial.shot())
    dialogs.close()
  }

  <div class="trial">
    <div class="sliders">
      <Slider
        label="Wheel"
        amount={trial.rpm}
        shown="{trial.rpm} rpm"
        high={100}
        on.slide={on.try_out(WhatIf { ..trial, rpm: value })}
      />
      <Slider
        label="Turn"
        amount={trial.turn}
        shown={turn_label(trial.turn)}
        low={-180}
        high={180}
        on.slide={on.try_out(WhatIf { ..trial, turn: value })}
      />
    </div>
    if line is some(ghost) {
      <p id="outcome" role="status" class.is-good={goal.would_fill(game.round, ghost)}>
        {coach.what_if(game.round, ghost)}
      </p>
    }
    <button class="primary small" on.click={use_shot()}>"Use this shot"</button>
  </div>
}

fn turn_label(degrees: Int) -> Text {
  if degrees < 0 { "−{-degrees}°" } else { "{degrees}°" }
}
