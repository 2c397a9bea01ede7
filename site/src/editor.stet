// The editor for a lantern of the player's own. Nothing that's done here counts until it's saved.
import icons { Icon }
import widgets/dialog
import widgets/menus
import ./gauges { Swatch }
import ./lantern_view { Preview }
import ./rules/bands { Band, most_bands, thickest_band }
import ./rules/colors { name_of }
import ./rules/designs { Design }
import ./rules/draft { Draft, Problem }
import ./rules/own { fewest_panes, most_panes }
import ./words { describe_problem, describe_thickness }
import ./workshop { Refusal }

pub view Editor(opening: Draft, on.close) {
  var draft = opening
  var refusal: Refusal? = none
  live problems = @draft.problems()
  live name_problem = @problems.first_where(problem => problem is :no_name | :long_name(_))

  fn save() {
    @refusal = workshop.save_design(@draft)
    if @refusal is none { return on.close() }
    if @problems.first() is some(problem) { Window.focus(field_with(problem)) }
  }

  fn add_pane() {
    @draft.add_pane()
    Window.focus(band_id(@draft.panes.size - 1, 0))
  }

  <dialog.Dialog class="showcase editor" aria-label="Design a lantern" on.close={on.close()}>
    <div class="display"><Preview bands={@draft.bands()}/></div>
    <form on.submit={save()}>
      <div class="fields">
        <h2>"Design a lantern"</h2>
        <div class="basics">
          <label>
            "Name"
            <input
              id="design-name"
              autofocus
              autocomplete="off"
              aria-invalid={@name_problem is not none}
              aria-describedby="name-problem"
              value={edit @draft.name}
            />
          </label>
          <label>
            "Difficulty"
            <select value={edit @draft.difficulty}>
              for design in Design.all { <option value={design.name}>{design.title}</option> }
            </select>
          </label>
        </div>
        <p id="name-problem" class="problem">
          if @name_problem is some(problem) { {describe_problem(problem, @draft)} }
        </p>
        <p>
          "The difficulty gives that lantern's rocking, flaws and terraces, and is fixed once it's "
          "saved. There are {fewest_panes} to {most_panes} panes, each with 1 to {most_bands} "
          "bands, from the blade's end."
        </p>
        <ol aria-label="The design's panes">
          for pane in 0..@draft.panes.size { <PaneRow draft={edit @draft} pane={pane}/> }
        </ol>
        <button type="button" disabled={@draft.panes.size >= most_panes} on.click={add_pane()}>
          <Icon name={icons.plus}/>"Add a pane"
        </button>
      </div>
      <footer>
        <p role="alert" class="problem">
          if @refusal is some(refusal) { {explain(refusal, @draft)} }
        </p>
        <button class="primary">"Save"</button>
        <button type="button" on.click={on.close()}>"Cancel"</button>
      </footer>
    </form>
  </dialog.Dialog>
}

fn band_id(pane: Int, band: Int) -> Text { "band-{pane}-{band}" }

fn field_with(problem: Problem) -> Text {
  if problem is :steep_step(pane, band) { band_id(pane, band) } else { "design-name" }
}

fn explain(refusal: Refusal, draft: Draft) -> Text {
  reason = match refusal {
    :outside_limits => describe_problem(draft.problems().first() else return "", draft)
    :no_room => "There are {workshop.most_designs} designs already, so delete one first."
    :behind => "This tab had fallen behind another, and is now up to date."
  }

  "Nothing was changed. {reason}"
}

view PaneRow(edit draft: Draft, pane: Int) {
  // A button that's at its limit is disabled, so it has to hand the focus on.
  fn add_band() {
    @draft.add_band(pane)
    Window.focus(band_id(pane, @draft.panes[pane].bands.layers.size - 1))
  }

  fn remove_band() {
    @draft.remove_band(pane)
    if not @draft.panes[pane].bands.is_banded() { Window.focus(band_id(pane, 0)) }
  }

  fn remove_pane() {
    @draft.remove_pane(pane)
    Window.focus(band_id(min(pane, @draft.panes.size - 1), 0))
  }

  bands = @draft.panes.get(pane)?.bands else return

  <li>
    <span class="label">"Pane {pane + 1}"</span>
    <div class="bands">
      for band, thickness in bands.layers key band {
        <BandPicker
          id="band-{pane}-{band}"
          aria-label="Pane {pane + 1}, band {band + 1}: {describe_thickness(thickness)}"
          aria-invalid={bands.is_steep_at(band)}
          aria-describedby="pane-{pane}-problems"
          thickness={thickness}
          on.pick={@draft.set_band(pane, band, value)}
        />
      }
    </div>
    <div class="tools">
      <Tool
        label="Add a band to pane {pane + 1}"
        disabled={bands.layers.size == most_bands}
        on.click={add_band()}
      >
        <Icon name={icons.plus}/>
      </Tool>
      <Tool
        label="Take the last band from pane {pane + 1}"
        disabled={not bands.is_banded()}
        on.click={remove_band()}
      >
        <Icon name={icons.minus}/>
      </Tool>
      <Tool
        label="Remove pane {pane + 1}"
        disabled={@draft.panes.size <= fewest_panes}
        on.click={remove_pane()}
      >
        <Icon name={icons.trash_2}/>
      </Tool>
    </div>
    <div id="pane-{pane}-problems" class="problem" aria-live="polite">
      for band in 1..bands.layers.size {
        if bands.is_steep_at(band) { <p>{describe_problem(:steep_step(pane, band), @draft)}</p> }
      }
    </div>
  </li>
}

view Tool(label: Str, children: view(), ...button) {
  <button ... type="button" class="ghost icon" aria-label={label} data-tip={label}>
    children()
  </button>
}

view BandPicker(thickness: Band, on.pick: Band, ...button) {
  <menus.Select ... class="band">
    view label() {
      <Swatch thickness={thickness}/>
      <span>"{thickness}"</span>
    }
    for layers in 1..=thickest_band {
      <menus.Option selected={layers == thickness} on.click={on.pick(layers)}>
        <span class="sample"><Swatch thickness={layers}/></span>
        "{name_of(layers)}, {layers}"
      </menus.Option>
    }
  </menus.Select>
}
