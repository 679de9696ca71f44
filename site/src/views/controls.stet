// The controls that act on the whole colony.
import icons { Icon }
import ../state/clock { Speed }
import ../state/colony
import ../state/music
import ../state/rooms
import ../state/tending

pub view Controls() {
  <div class="controls">
    <div class="row" role="group" aria-label="Clock">
      <button
        class="play"
        class.primary={not clock.is_running}
        disabled={not tending.is_here}
        on.click={clock.toggle()}
      >
        if clock.is_running {
          <Icon name={icons.pause}/>"Pause"
        } else {
          <Icon name={icons.play}/>"Play"
        }
      </button>
      <button
        class="icon"
        aria-label="One tick"
        data-tip="One tick"
        aria-disabled={not tending.is_here}
        on.click={clock.tick_once()}
      >
        <Icon name={icons.step_forward}/>
      </button>
      <select
        aria-label="Speed"
        value={clock.speed}
        disabled={not tending.is_here}
        on.change={clock.set_speed(value)}
      >
        for speed in Speed.all { <option value={speed.name}>{speed.title}</option> }
      </select>
      <button
        class="icon"
        aria-label="Music box"
        data-tip="Music box"
        aria-pressed={music.is_on}
        on.click={music.toggle()}
      >
        <Icon name={if music.is_on { icons.volume_2 } else { icons.volume_x }}/>
      </button>
    </div>
    <div class="row" role="group" aria-label="Care">
      <button disabled={not tending.is_here} on.click={colony.wind(colony.everyone)}>
        <Icon name={icons.key_round}/>"Wind all"
      </button>
      <button disabled={not tending.is_here} on.click={colony.oil(colony.everyone)}>
        <Icon name={icons.droplet}/>"Oil all"
      </button>
      <button
        class="icon"
        aria-label="How it works"
        data-tip="How it works"
        on.click={rooms.show_guide(true)}
      >
        <Icon name={icons.book_open}/>
      </button>
    </div>
  </div>
}
