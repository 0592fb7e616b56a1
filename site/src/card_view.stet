// The card of turns, as it stands beside the picture.
import ./kitchen
import ./line { Line }

pub view TurnCard(id: Literal) {
  live lines = kitchen.now.lines()
  live blamed = kitchen.now.blamed()
  live line_to_show = @blamed else (@lines.size - 1)

  task keep_in_view {
    restart on @line_to_show

    await next_draw()
    if @line_to_show >= 0 { Window.scroll_into_view("{id}-{@line_to_show}") }
  }

  // It takes the focus when a line that had it is picked, and so goes.
  <section id={id} class="turn-card light" aria-label="Card of turns" tabindex="-1">
    <header>
      <h2>"Turns"</h2>
      <p>
        if @lines.is_empty() {
          "Roll and fold, and each turn is noted here."
        } else {
          "Pick a line to try it again. It and all after it are rubbed out."
        }
      </p>
    </header>
    <ol>
      for at, line in @lines key at {
        <li id="{id}-{at}" class.blamed={@blamed == at}>
          <button class="plain" on.click={kitchen.make(:pick(at))}>
            <LineWords number={at + 1} line={line}/>
            if @blamed == at { " " <mark>"Did the most harm"</mark> }
          </button>
        </li>
      }
    </ol>
  </section>
}

view LineWords(number: Int, line: Line) {
  <span class="turn">
    if line.fold is some(fold) {
      <b>"{number}. {fold.label}"</b>
      ", {line.layers_in_words()}"
    } else {
      <b>"Last rolling"</b>
    }
  </span>
  if line.share is some(percent) { " " <span class="share">"{percent}%"</span> }
  " "
  <span class="butter">
    "{line.range_in_words()}, "
    <i class={line.harm().name}>{line.harm().words}</i>
  </span>
}
