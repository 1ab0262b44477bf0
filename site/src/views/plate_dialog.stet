// The end of a round: its tracks, fired into a plate, and where to go next.
import browser
import icons { Icon }
import ../picture/brush
import ../picture/plate
import ../rules/goal
import ../state/dialogs
import ../state/game
import ../state/score
import ./guarded_dialog { GuardedDialog }
import ./stars { Stars }

// A reset of the browser's graphics wipes the plate.
fn paint(canvas: HTMLCanvasElement) {
  pen = canvas.get_context("2d") else return
  plate.draw(pen, game.round)
  canvas.on_contextrestored(_ => plate.draw(pen, game.round))
}

pub view PlateDialog(is_asked_for: Bool) {
  var has_save_failed = false

  action save() {
    skip if running

    // The plate that's shown is blank while the graphics are being reset.
    sheet = brush.new_sheet(plate.size)
    plate.draw(sheet, game.round)
    picture = await sheet.canvas.blob("image/png")
    @has_save_failed = picture is none
    if picture is some(bytes) {
      Files.download(File([bytes], "plate.png", type: "image/png"))
    }
  }

  <GuardedDialog
    class="kiln"
    aria-label="Your plate"
    is_guarded={not is_asked_for}
    on.close={dialogs.close()}
  >
    <canvas
      id="plate"
      width={plate.size}
      height={plate.size}
      role="img"
      aria-label="A glazed plate, patterned with your marbles’ tracks"
      on.mount={paint(element)}
    ></canvas>
    // This opens by itself, so a key that was meant for the wheel mustn't find a button.
    <div class="summary" tabindex="-1" autofocus><Summary/></div>
    if @has_save_failed {
      <p role="alert">"This browser couldn’t save the picture."</p>
    }
    <div class="choices">
      <button class="ghost" on.click={dialogs.close()}>"Back to the wheel"</button>
      <button on.click={save()}><Icon name={icons.download}/>"Save picture"</button>
      <Onward/>
    </div>
  </GuardedDialog>
}

view Summary() {
  live cup_count = game.round.studio.cups.all.size

  match score.outcome {
    :won(marbles, stars) => {
      <h2>"Lesson learned " <Stars count={stars}/></h2>
      <p>
        "You filled {@cup_count.with_noun("cup", "cups")} with {marbles.with_noun("marble", "marbles")}."
        if stars < 3 { " For three stars, take no hint and miss no more than once." }
      </p>
    }
    :lost => {
      <h2>"Out of marbles"</h2>
      <p>
        "You filled {goal.filled_count(game.round)} of {@cup_count.with_noun("cup", "cups")}. It still makes a fine plate."
      </p>
    }
    :open => {
      <h2>"Fresh from the kiln"</h2>
      <p>"These are the tracks of {game.round.marbles.size.with_noun("marble", "marbles")}."</p>
    }
  }
}

view Onward() {
  if score.outcome is :won(_, _) and game.lesson.next() is some(next) {
    <button class="primary" on.click={game.start(next)}>"Next: {next.title}"</button>
  } else if score.outcome != :open {
    <button class="primary" on.click={game.start(game.lesson)}>"Try again"</button>
  }
}
