// The slider, the buttons and the keys.
import icons { Icon }
import widgets/shortcuts { Command }
import ./help { Help }
import ./rules/warmth { coolest, warmest }
import ./session

// A step is small and easily taken back, so holding its key down goes on taking it.
pub table Order | is_step: Bool {
  heron_left    | true
  heron_right   | true
  warmer        | true
  cooler        | true
  leaf          | false
  pause         | false
  restock       | false
  roll          | false
  help          | false
}

pub live commands = [
  Command { id: Order.heron_left, label: "Move the heron left", keys: "a" },
  Command { id: Order.heron_right, label: "Move the heron right", keys: "d" },
  Command { id: Order.warmer, label: "Warm the water", keys: "w" },
  Command { id: Order.cooler, label: "Cool the water", keys: "s" },
  Command { id: Order.leaf, label: "Float a leaf", keys: "l" },
  Command { id: Order.pause, label: "Pause or play", keys: "p" },
  Command { id: Order.roll, label: "Open or close the roll", keys: "c" },
  Command { id: Order.help, label: "Show this help", keys: "?" },
]

var listener = shortcuts.Listener()
var shows_help = false
pub var shows_roll = false

pub fn hear_key(event: KeyEvent) {
  // However long a key is held, anything but a step is done just once.
  claim before carry_out(order) { order.is_step or not event.repeat }

  order = @listener.press(event, @commands) else return
  if order.is_step or not event.repeat { carry_out(order) }
}

fn carry_out(order: Order) {
  match order {
    :heron_left => session.nudge_heron(-12)
    :heron_right => session.nudge_heron(12)
    :leaf => session.float_leaf_anywhere()
    :warmer => session.set_warmth(session.swamp.warmth + 1)
    :cooler => session.set_warmth(session.swamp.warmth - 1)
    :pause => session.toggle_pause()
    :restock => session.restock()
    :roll => @shows_roll = not @shows_roll
    :help => @shows_help = true
  }
}

pub view Controls() {
  live degrees: Int = session.swamp.warmth

  <div class="controls">
    <Icon name={icons.thermometer_sun}/>
    <input
      type="range"
      aria-label="Water temperature"
      min={coolest}
      max={warmest}
      value={@degrees}
      on.input={session.set_warmth(value)}
    />
    <output>"{@degrees} °C"</output>
    <Button order={:leaf} label="Float a leaf" icon={icons.leaf}/>
    <Button
      order={:pause}
      label={if session.is_paused { "Play" } else { "Pause" }}
      icon={if session.is_paused { icons.play } else { icons.pause }}
    />
    <Button order={:restock} label="Start again with new fish" icon={icons.rotate_ccw}/>
    <Button
      order={:roll}
      label="Roll of the companies"
      icon={icons.scroll_text}
      aria-expanded={@shows_roll}
    />
    <Button order={:help} label="How it works" icon={icons.info}/>
  </div>
  if @shows_help {
    <Help on.close={@shows_help = false}><shortcuts.Sheet commands={@commands}/></Help>
  }
}

view Button(order: Order, label: Str, icon: icons.Drawing, ...button) {
  <button class="ghost icon" aria-label={label} data-tip={label} on.click={carry_out(order)} ...>
    <Icon name={icon}/>
  </button>
}
