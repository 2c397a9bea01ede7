// The color chart over the block, and the button and the gauges under it.
import browser
import icons { Icon }
import widgets/list_keys
import ./bench
import ./pressing { push_while_pressed }
import ./rules/bands { thickest_band }
import ./rules/colors { color_of }
import ./rules/course { advise, thickness_ahead, warning_strain }
import ./rules/peel { breaking_strain }
import ./rules/sheet { Layers }
import ./words { describe_aim, describe_thickness, name_bands, say }
import ./workshop

pub view Chart() {
  var tab_stop = 1
  live bands = workshop.job.wanted()
  live band = @bands.index_at(bench.peel.split.next_column())
  live wanted = @bands.layers[@band]
  live thickness = thickness_ahead(bench.peel.split)
  live is_peeling = bench.is_blade_in and not bench.is_over

  // A verdict is on the whole leaf, and not on the band that the blade is in.
  live shows_all = @bands.is_banded() and workshop.job.loose is not none
  live marked: List<Layers> = if @shows_all { @bands.layers } else { [@wanted] }

  // The chart is one stop for Tab, and the arrow keys go along it.
  fn go_along(event: KeyEvent, layers: Int) {
    move = list_keys.move_for(event.key, :row) else return
    next = list_keys.item_after(move, layers - 1, thickest_band, :stop, _ => true) else return
    event.prevent_default()
    Window.focus("layers-{next + 1}")
  }

  <div class="chart">
    <p class="wanted" class.shows-all={@shows_all}>
      <small>
        "Pane {workshop.job.chosen + 1}"
        if @bands.is_banded() and not @shows_all { ", band {@band + 1} of {@bands.layers.size}," }
        " wants"
      </small>
      <strong>
        {if @shows_all { name_bands(@bands) } else { describe_thickness(@wanted) }}
      </strong>
    </p>
    <ol aria-label="The color of each thickness">
      for layers in 1..=thickest_band {
        <li
          class.is-wanted={@marked.any(mark => mark == layers)}
          aria-current={@is_peeling and layers == @thickness}
          id="layers-{layers}"
          data-tip={describe_thickness(layers)}
          tabindex={if layers == @tab_stop { 0 } else { -1 }}
          on.focus={@tab_stop = layers}
          on.keydown={go_along(event, layers)}
        >
          <Swatch thickness={layers}/>
          "{layers}"
        </li>
      }
    </ol>
    // The stage lies between this and the verdict's buttons, so a double tap can't reach both.
    if workshop.job.last_choice is not none {
      <button class="take-back" on.click={bench.take_back()}>"Take it back"</button>
    }
  </div>
}

pub view Swatch(thickness: Layers) {
  color = color_of(thickness)

  <span class="swatch" style.background-color="rgb({color.red} {color.green} {color.blue})"></span>
}

pub view Controls() {
  live strain = bench.peel.strain * 100 / breaking_strain
  live is_strained = bench.peel.strain >= warning_strain
  live advice = advise(bench.peel, workshop.job.wanted())

  <div class="controls">
    <PushButton/>
    <div class="strain" class.is-high={@is_strained}>
      <small id="strain">"Strain"</small>
      <div role="meter" aria-labelledby="strain" aria-valuenow={@strain}>
        <div style.width="{@strain}%"></div>
      </div>
    </div>
    <p role="status" class.is-urgent={@advice is :let_go | :dodge(_, _) and not bench.is_over}>
      if bench.is_over { "The leaf comes free." } else if bench.can_push { {say(@advice)} }
    </p>
  </div>
}

view PushButton() {
  live aim = bench.peel.aim()
  live is_pushing = bench.peel.is_pushing

  <button
    class="push aim-{@aim.name}"
    class.is-pushing={@is_pushing}
    aria-label="Push the blade"
    disabled={not bench.can_push}
    autofocus={bench.can_push}
    on.mount={push_while_pressed(element)}
    on.keydown.enter={if not event.repeat { bench.hold(:key(event.code)) }}
  >
    <Icon name={icons.move_right}/>
    <span>
      <strong>
        if @is_pushing { "Pushing" } else { "Hold to push" }
      </strong>
      <small>
        if @is_pushing { "Let go to rest" } else { {describe_aim(@aim)} }
      </small>
    </span>
  </button>
}
