// The buttons along the bottom, and the keys that do the same.
import icons { Drawing, Icon }
import shading { vec2 }
import widgets/shortcuts { Command }
import ../rules/pictures { Picture }
import ../rules/storehouse { Refusal }
import ../world/hand { Tool }
import ./help { Help }
import ./session { Order }
import ./stage
import ./tool_key

// A `motion` goes on for as long as its key is held.
type Choice =
  | tool(Tool)
  | use_tool
  | motion(Order)
  | call_everyone
  | pause
  | reset_totals
  | new_country
  | help

var listener = shortcuts.Listener()
var shows_help = false

// The picture that was last on the brush.
var favorite = stage.first_picture

live commands = Picture.all.map(picture => Command {
  id: Choice.tool(:brush(picture)),
  label: picture.title,
  keys: "{Int(picture) + 1}",
})
  + [
    Command { id: Choice.call_everyone, label: "Everyone asks", keys: "e" },
    Command { id: Choice.tool(:line), label: "Draw lines", keys: "d" },
    Command { id: Choice.tool(:shears), label: "Cut lines", keys: "c" },
    Command { id: Choice.tool(:storm), label: "Storm", keys: "s" },
    Command { id: Choice.tool(:storehouse), label: "Storehouse", keys: "h" },
    Command { id: Choice.use_tool, label: "Use the tool", keys: tool_key.name },
    Command { id: Choice.motion(:nudge(vec2(-1, 0))), label: "Move left", keys: "left" },
    Command { id: Choice.motion(:nudge(vec2(1, 0))), label: "Move right", keys: "right" },
    Command { id: Choice.motion(:nudge(vec2(0, -1))), label: "Move up", keys: "up" },
    Command { id: Choice.motion(:nudge(vec2(0, 1))), label: "Move down", keys: "down" },
    Command { id: Choice.motion(:zoom(1.25)), label: "Zoom in", keys: "i" },
    Command { id: Choice.motion(:zoom(0.8)), label: "Zoom out", keys: "o" },
    Command { id: Choice.pause, label: if stage.is_paused { "Play" } else { "Pause" }, keys: "p" },
    Command { id: Choice.reset_totals, label: "Reset totals", keys: "r" },
    Command { id: Choice.new_country, label: "New country", keys: "n" },
    Command { id: Choice.help, label: "Help", keys: "?" },
  ]

live hint = match stage.tool {
  :brush(picture) => "Brush over ranches to start a craze for the {picture.title}."
  :line => "Drag from a relay to string a line. New relays go up along the way."
  :shears => "Drag across a line to cut it, and watch the calls find another way."
  :storm => "Tap to raise a storm. The lines that it strikes are mended in half a minute."
  :storehouse => storehouse_hint(stage.refusal, stage.storehouses_left)
}

table storehouse_hint(refusal: Refusal?, left: Int) -> Text {
  some(:no_relay)  | _ => "There's no relay there. A storehouse has to stand at one."
  some(:at_source) | _ => "A storehouse can't stand at a source. Choose another relay."
  some(:none_left) | _ => "All five are built. Take one down to build another."
  none             | 0 => "No storehouses are left. Tap one to take it down."
  none             | _ => "Tap a relay to build or take down a storehouse. {left} left."
}

pub fn hear_key(event: KeyEvent) {
  tool_key.hear_press(event)
  choice = @listener.press(event, @commands) else return
  if choice == :use_tool { tool_key.hold(event) }
  if not event.repeat or choice is :motion(_) { choose(choice) }
}

fn choose(choice: Choice) {
  match choice {
    :tool(tool) => {
      if tool is :brush(picture) { @favorite = picture }
      stage.take_up(tool)
    }
    :use_tool => stage.order(:press_here)
    :motion(order) => stage.order(order)
    :call_everyone => stage.order(:call_everyone(@favorite))
    :pause => stage.toggle_pause()
    :reset_totals => stage.order(:reset_totals)
    :new_country => stage.order(:new_country)
    :help => @shows_help = true
  }
}

fn icon_of(picture: Picture) -> Drawing {
  match picture {
    :sun => icons.sun
    :pine => icons.tree_pine
    :fish => icons.fish
    :moon => icons.moon_star
    :flower => icons.flower
  }
}

pub view Toolbar(...footer) {
  <footer ...>
    <p class="hint" role="status">{@hint}</p>
    <div class="tools">
      <div role="group" aria-label="Crazes">
        for picture in Picture.all {
          <Button
            choice={:tool(:brush(picture))}
            icon={icon_of(picture)}
            style.color={picture.css}
          />
        }
        <Button choice={:call_everyone} icon={icons.megaphone} style.color={@favorite.css}/>
      </div>
      <div role="group" aria-label="Lines">
        <Button choice={:tool(:line)} icon={icons.utility_pole}/>
        <Button choice={:tool(:shears)} icon={icons.scissors}/>
        <Button choice={:tool(:storm)} icon={icons.cloud_lightning}/>
        <Button choice={:tool(:storehouse)} icon={icons.warehouse}/>
      </div>
      <div role="group" aria-label="World">
        <Button choice={:pause} icon={if stage.is_paused { icons.play } else { icons.pause }}/>
        <Button choice={:reset_totals} icon={icons.rotate_ccw}/>
        <Button choice={:new_country} icon={icons.map}/>
        <Button choice={:help} icon={icons.circle_question_mark}/>
      </div>
    </div>
  </footer>
  if @shows_help {
    <Help commands={@commands} on.close={@shows_help = false}/>
  }
}

view Button(choice: Choice, icon: Drawing, ...button) {
  command = @commands.first_where(command => command.id == choice) else return
  <button
    class="plain"
    aria-label={command.label}
    aria-pressed={if choice is :tool(tool) { some(tool == stage.tool) } else { none }}
    aria-keyshortcuts={command.keys}
    on.click={choose(choice)}
    ...
  >
    <Icon name={icon}/><span>{command.label}</span>
  </button>
}
