// The gauges, the weather, the advice and the buttons along the bottom of the window.
import icons { Icon }
import ./keys
import ./play
import ./rules/balance { Balance, max_level_tilt, max_tilt }
import ./rules/flight as flights { Flight, summit }
import ./rules/weather { Weather, layer_meters, top_layer }
import ./sound
import ./words

pub view Dashboard() {
  // While a piece is held, the gauges show what letting go would do.
  live forecast = play.scene.forecast()
  live shown = @forecast else play.scene.poise.balance
  live standing = play.scene.fleet.tube.links_standing()
  live flying = play.scene.fleet.kites.sum(kite => kite.piece.size())

  <div class="dashboard">
    <div class="words">
      if play.scene.phase() == :arrived { <h2 class="finale">"School's out!"</h2> }
      <div class="notices">
        <p role="status" class="advice">
          {words.advice(play.scene, play.target, play.is_aimed_by_keys)}
        </p>
        if play.scene.forecast_above() is some(above) {
          <p class="above" class.ready={above.is_light()}>
            "Lift in {words.air_above(play.scene.flight)}: "
            <strong>"{above.lift_percent()}%"</strong>
          </p>
        }
      </div>
    </div>
    <div class="panel">
      <Outlook flight={play.scene.flight}/>
      <dl class="gauges" class.forecast={@forecast is not none}>
        <LiftGauge balance={@shown}/>
        <TiltGauge balance={@shown}/>
        <HeightGauge flight={play.scene.flight}/>
      </dl>
      <dl class="ledger">
        <dt>"School"</dt>
        <dd>{words.meters(@standing)}</dd>
        <dt>"Kites"</dt>
        <dd>{words.meters(@flying)}</dd>
      </dl>
      <Controls/>
    </div>
  </div>
}

// This morning's layers, from the lowest to the highest.
view Outlook(flight: Flight) {
  <div class="outlook">
    <strong class="morning">"Morning {flight.morning}"</strong>
    <dl>
      for layer in 1..top_layer {
        <div class="layer" aria-current={if layer == flight.layer() { "true" } else { "false" }}>
          <dt>"{layer * layer_meters}–{(layer + 1) * layer_meters} m"</dt>
          <dd>{words.weather(Weather.of(flight.morning, layer))}</dd>
        </div>
      }
    </dl>
  </div>
}

view LiftGauge(balance: Balance) {
  <div class="gauge lift" class.ready={balance.is_light()}>
    <dt>"Lift"</dt>
    <dd class="reading">"{balance.lift_percent()}%"</dd>
    <dd class="track" aria-hidden="true">
      <div class="filled" style.width="{min(balance.lift_percent(), 100)}%"></div>
    </dd>
  </div>
}

// A marble rolls to the low side, as the children do.
view TiltGauge(balance: Balance) {
  <div class="gauge tilt" class.ready={balance.is_level()}>
    <dt>"Tilt"</dt>
    <dd class="reading">{words.tilt(balance)}</dd>
    <dd class="track" aria-hidden="true">
      <div class="level-zone" style.width="{100 * max_level_tilt / max_tilt}%"></div>
      <div class="marble" style.left="{50 + 50 * balance.tilt / max_tilt}%"></div>
    </dd>
  </div>
}

view HeightGauge(flight: Flight) {
  <div class="gauge height">
    <dt>"Height"</dt>
    <dd class="altitude">"{flight.meters()} m"</dd>
    <dd class="track" aria-hidden="true">
      <div class="filled" style.width="{100 * flight.altitude / summit}%"></div>
    </dd>
  </div>
}

view Controls() {
  live sound_label = if sound.is_on { "Mute" } else { "Unmute" }

  <div class="controls">
    <button class="ghost" disabled={play.scene.fleet.kites.is_empty()} on.click={play.reel_all()}>
      <Icon name={icons.rotate_ccw}/><span class="caption">"Reel all in"</span>
    </button>
    <button
      class="ghost again"
      data-tip="Fly it again"
      data-tip-keys="F"
      disabled={not play.scene.can_fly_again()}
      on.click={play.fly_again()}
    >
      <Icon name={icons.send}/><span class="caption">"Fly it again"</span>
    </button>
    <button
      class="ghost icon"
      aria-label={@sound_label}
      data-tip={@sound_label}
      on.click={sound.toggle()}
    >
      <Icon name={if sound.is_on { icons.volume_2 } else { icons.volume_x }}/>
    </button>
    <button class="ghost icon" aria-label="Help" data-tip="How to play" on.click={keys.open_help()}>
      <Icon name={icons.circle_question_mark}/>
    </button>
  </div>
}
