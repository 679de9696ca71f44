// What the tinkerer is aiming to breed.
import ../rules/aim { Aim, Tempo }
import ../rules/figure { Shape }
import ../state/pairing

pub view AimPanel() {
  <section class="panel aim" aria-label="Aim">
    <h2>"Aim"</h2>
    <div class="choices">
      <label>
        "Figure"
        <select
          id="aim-figure"
          value={pairing.aim.shape}
          on.change={pairing.set_aim(Aim { ..pairing.aim, shape: value })}
        >
          <option value="">"Any"</option>
          for shape in Shape.all { <option value={shape.name}>{shape.title}</option> }
        </select>
      </label>
      <label>
        "Flourish"
        <select
          value={pairing.aim.tempo}
          on.change={pairing.set_aim(Aim { ..pairing.aim, tempo: value })}
        >
          <option value="">"Any"</option>
          for tempo in Tempo.all {
            <option value={tempo.name}>{tempo.habit.title()}</option>
          }
        </select>
      </label>
    </div>
  </section>
}
