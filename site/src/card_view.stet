// The card of turns. It stands beside the picture, or on a narrow screen opens from a button.
import icons { Icon }
import widgets/dialog
import widgets/shortcuts
import ./controls
import ./kitchen
import ./line { Line }
import ./world { Move }

// style.css changes from the button to the card at this same width.
const wide_screen = "(width >= 48rem)"

pub view CardButton() {
  var is_open = false
  var keys = shortcuts.Listener()

  // Where the card has its own place, a sheet would only cover the picture.
  task close_when_wide {
    run while @is_open

    while not Window.matches_media(wide_screen) { await Window.wait_for(["resize"]) }
    @is_open = false
  }

  fn make_and_close(move: Move) {
    kitchen.make(move)
    @is_open = false
  }

  <button class="ghost open-card" aria-haspopup="dialog" on.click={@is_open = true}>
    <Icon name={icons.notepad_text}/>"Card"
  </button>
  if @is_open {
    <dialog.Sheet
      side={:bottom}
      class="card-sheet"
      aria-label="Card of turns"
      on.close={@is_open = false}
      on.keydown={
        is_go_back = @keys.press(event, controls.allowed_commands) is some(:go_back)
        if is_go_back and not event.repeat { make_and_close(:go_back) }
      }
    >
      // The focus doesn't start on a line, which an Enter that's still held would pick.
      <TurnCard id="sheet" autofocus on.pick={make_and_close(:pick(value))}/>
      <button class="ghost" on.click={@is_open = false}>"Close"</button>
    </dialog.Sheet>
  }
}

pub view TurnCard(id: Literal, on.pick: Int, ...section) {
  live lines = kitchen.now.lines()
  live blamed = kitchen.now.blamed()

  task keep_in_view {
    restart on @blamed, @lines.size

    await next_draw()
    at = @blamed else (@lines.size - 1)
    if at >= 0 { Window.scroll_into_view("{id}-{at}") }
  }

  // It takes the focus when a line that had it is picked, and so goes.
  <section id={id} class="turn-card light" aria-label="Card of turns" tabindex="-1" ...>
    <header>
      <h2>"Turns"</h2>
      <p>
        if @lines.is_empty() {
          "Roll and fold, and each turn is noted here."
        } else {
          "Pick a line to try it again. It and all after it are rubbed out."
        }
      </p>
    </header>
    <ol>
      for at, line in @lines key at {
        <li id="{id}-{at}" class.blamed={@blamed == at}>
          <button class="plain" on.click={on.pick(at)}>
            <LineWords number={at + 1} line={line}/>
            if @blamed == at { " " <mark>"Did the most harm"</mark> }
          </button>
        </li>
      }
    </ol>
  </section>
}

view LineWords(number: Int, line: Line) {
  <span class="turn">
    if line.fold is some(fold) {
      <b>"{number}. {fold.label}"</b>
      ", {line.layers_in_words()}"
    } else {
      <b>"Last rolling"</b>
    }
  </span>
  if line.share is some(percent) { " " <span class="share">"{percent}%"</span> }
  " "
  <span class="butter">
    "{line.range_in_words()}, "
    <i class={line.harm().name}>{line.harm().words}</i>
  </span>
}
