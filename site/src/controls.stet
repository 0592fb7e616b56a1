// The buttons under the picture, and their keys.
import icons { Icon }
import widgets/shortcuts { Command }
import ./card_view { CardButton }
import ./folds { Fold }
import ./kitchen
import ./probe { Nudge }
import ./world { Move }

const commands: List<Command<Move>> = [
  Command { id: :roll, label: "Roll the pin once from end to end", keys: "r" },
  Command { id: :fold(:half), label: "Fold it in two", keys: "2" },
  Command { id: :fold(:letter), label: "Fold it in three", keys: "3" },
  Command { id: :fold(:book), label: "Fold it in four", keys: "4" },
  Command { id: :chill, label: "Put it in the fridge", keys: "c" },
  Command { id: :take_out, label: "Take it out of the fridge", keys: "c" },
  Command { id: :bake, label: "Bake it, and see the crumb", keys: "b" },
  Command { id: :go_back, label: "Go back to the start of the card's last line", keys: "u" },
  Command { id: :start_over, label: "Start again with a new block", keys: "n" },
]

pub const nudges: List<Command<Nudge>> = [
  Command { id: :left, label: "Move the needle left", keys: "left" },
  Command { id: :right, label: "Move the needle right", keys: "right" },
  Command { id: :up, label: "Move the loupe up", keys: "up" },
  Command { id: :down, label: "Move the loupe down", keys: "down" },
]

pub live allowed_commands = commands.filter(command => kitchen.now.allows(command.id))

pub view Controls() {
  live is_chilling = kitchen.now.activity is :chilling

  <div class="controls">
    <MoveButton move={:roll}><Icon name={icons.move_horizontal}/>"Roll"</MoveButton>
    for fold in Fold.all {
      <MoveButton move={:fold(fold)}>{fold.label}</MoveButton>
    }
    <MoveButton move={if @is_chilling { :take_out } else { :chill }}>
      <Icon name={icons.snowflake}/>
      <Either is_first={@is_chilling} first="Take out" second="Chill"/>
    </MoveButton>
    <MoveButton move={:bake} class="primary"><Icon name={icons.flame}/>"Bake"</MoveButton>
    // Enter repeats a click while it's held, which here would strike out the whole card.
    <MoveButton
      move={:go_back}
      class="ghost"
      on.keydown.enter={if event.repeat { event.prevent_default() }}
    >
      <Icon name={icons.undo_2}/>"Go back"
    </MoveButton>
    <CardButton/>
    <MoveButton
      move={:start_over}
      class={if kitchen.now.activity is :served(_) { "primary" } else { "ghost" }}
    >
      <Icon name={icons.rotate_ccw}/>"New block"
    </MoveButton>
    <button class="ghost" data-tip="The baker starts on a new block" on.click={kitchen.watch()}>
      <Icon name={icons.chef_hat}/>
      <Either is_first={kitchen.lesson is none} first="Watch the baker" second="Next lesson"/>
    </button>
  </div>
}

// A label that changes. It keeps room for the words that it isn't showing, so that no button moves.
view Either(is_first: Bool, first: Str, second: Str) {
  (shown, unshown) = if is_first { (first, second) } else { (second, first) }

  <span class="either" data-unshown={unshown}>{shown}</span>
}

// It's only disabled through ARIA, so that it keeps the focus while its own move plays out.
view MoveButton(move: Move, children: view(), ...button) {
  live command = commands.first_where(listed => listed.id == move)

  <button
    aria-disabled={not kitchen.now.allows(move)}
    data-tip={@command?.label}
    data-tip-keys={@command?.keys}
    on.click={kitchen.make(move)}
    ...
  >
    children()
  </button>
}
