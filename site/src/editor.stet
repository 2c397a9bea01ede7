// The editor for a lantern of the player's own. Nothing that's done here counts until it's saved.
import icons { Icon }
import widgets/dialog
import widgets/menus
import widgets/toasts
import ./gauges { Swatch }
import ./lantern_view { Preview }
import ./rules/bands { Band, most_bands, thickest_band }
import ./rules/colors { name_of }
import ./rules/design { Refusal, fewest_panes, most_designs, most_panes }
import ./rules/draft { Draft, Problem }
import ./rules/grade { grade }
import ./rules/job { Job }
import ./rules/presets { Preset }
import ./words { describe_problem, describe_removal, describe_thickness }
import ./workshop

pub view Editor(opening: Draft, on.close) {
  var draft = opening
  var refusal: Refusal? = none
  live problems = @draft.problems()
  live name_problem = @problems.first_where(problem => problem is :no_name | :long_name(_))

  live heading = if @draft.seen is none { "Design a lantern" } else { "Change your design" }

  fn conclude(outcome: Refusal?) {
    @refusal = outcome
    match outcome {
      none => on.close()
      some(:deleted) => {
        toasts.show(explain(:deleted, @draft), kind: :warning, duration: 15s)
        on.close()
      }
      some(:outside_limits) => Window.focus(field_with(@problems.first() else return))
      some(:behind) => catch_up()
      else => {}
    }
  }

  // A draft's panes stand for those that the player saw, so it's no good once they've changed.
  fn catch_up() {
    seen = @draft.seen else return
    current = workshop.own_jobs.first_where(job => job.key() == seen.key()) else return
    if current != seen { @draft = Draft.of(current) }
  }

  fn delete(seen: Job) {
    is_sure = await dialog.confirm(
      "Delete {seen.title()}?",
      detail: "Its leaves and its block go with it, for good.",
      accept: "Delete it",
      decline: "Keep it",
      is_destructive: true,
    )
    if is_sure { conclude(workshop.delete_design(seen)) }
  }

  fn add_pane() {
    @draft.add_pane()
    Window.focus(band_id(@draft.panes.size - 1, 0))
  }

  <dialog.Dialog class="showcase editor" aria-label={@heading} on.close={on.close()}>
    <div class="display"><Preview bands={@draft.bands()}/></div>
    <form on.submit={conclude(workshop.save_design(@draft))}>
      <div class="fields">
        <h2>{@heading}</h2>
        <div class="basics">
          <label>
            "Name"
            <input
              id="design-name"
              autofocus
              autocomplete="off"
              aria-invalid={@name_problem is not none}
              aria-describedby="name-problem"
              value={edit @draft.name}
            />
          </label>
          <label>
            "Difficulty"
            <select disabled={@draft.seen is not none} value={edit @draft.difficulty}>
              for preset in Preset.all { <option value={preset.name}>{preset.title}</option> }
            </select>
          </label>
        </div>
        <p id="name-problem" class="problem">
          if @name_problem is some(problem) { {describe_problem(problem, @draft)} }
        </p>
        <p>
          "The difficulty gives that lantern's rocking, flaws and terraces, and is fixed once it's "
          "saved. There are {fewest_panes} to {most_panes} panes, each with 1 to {most_bands} "
          "bands, from the blade's end."
        </p>
        <ol aria-label="The design's panes">
          for pane in 0..@draft.panes.size { <PaneRow draft={edit @draft} pane={pane}/> }
        </ol>
        <button type="button" disabled={@draft.panes.size >= most_panes} on.click={add_pane()}>
          <Icon name={icons.plus}/>"Add a pane"
        </button>
      </div>
      <footer>
        <p role="alert" class="problem">
          if @refusal is some(refusal) { {explain(refusal, @draft)} }
        </p>
        <button class="primary">"Save"</button>
        <button type="button" on.click={on.close()}>"Cancel"</button>
        if @draft.seen is some(seen) {
          <button type="button" class="ghost delete" on.click={await delete(seen)}>"Delete"</button>
        }
      </footer>
    </form>
  </dialog.Dialog>
}

fn band_id(pane: Int, band: Int) -> Text { "band-{pane}-{band}" }

fn field_with(problem: Problem) -> Text {
  if problem is :steep_step(pane, band) { band_id(pane, band) } else { "design-name" }
}

fn explain(refusal: Refusal, draft: Draft) -> Text {
  reason = match refusal {
    :outside_limits => describe_problem(draft.problems().first() else return "", draft)
    :no_room => "There are {most_designs} designs already, so delete one first."
    :under_way => "This design has a leaf under way. Finish it, or give it up, first."
    :awaiting_verdict => "This design has a leaf awaiting its verdict. Decide on that first."
    :deleted => "That design has been deleted in another tab, and this one is now up to date."
    :behind => "This tab had fallen behind another, and is now up to date."
  }

  "Nothing was changed. {reason}"
}

view PaneRow(edit draft: Draft, pane: Int) {
  // A button that's at its limit is disabled, so it has to hand the focus on.
  fn add_band() {
    @draft.add_band(pane)
    Window.focus(band_id(pane, @draft.panes[pane].bands.layers.size - 1))
  }

  fn remove_band() {
    @draft.remove_band(pane)
    if not @draft.panes[pane].bands.is_banded() { Window.focus(band_id(pane, 0)) }
  }

  fn remove_pane() {
    is_sure = @draft.leaf_in(pane) is none
      or await dialog.confirm(
        "Remove pane {pane + 1}, and its leaf?",
        detail: describe_removal(@draft, pane),
        accept: "Remove it",
        decline: "Keep it",
        is_destructive: true,
      )
    if not is_sure { return }
    @draft.remove_pane(pane)
    Window.focus(band_id(min(pane, @draft.panes.size - 1), 0))
  }

  bands = @draft.panes.get(pane)?.bands else return

  <li>
    <span class="label">
      "Pane {pane + 1} "
      if @draft.leaf_in(pane) is some(leaf) {
        <small>"leaf {grade(leaf, bands).true_color}%"</small>
      }
    </span>
    <div class="bands">
      for band, thickness in bands.layers key band {
        <BandPicker
          id="band-{pane}-{band}"
          aria-label="Pane {pane + 1}, band {band + 1}: {describe_thickness(thickness)}"
          aria-invalid={bands.is_steep_at(band)}
          aria-describedby="pane-{pane}-problems"
          thickness={thickness}
          on.pick={@draft.set_band(pane, band, value)}
        />
      }
    </div>
    <div class="tools">
      <Tool
        label="Add a band to pane {pane + 1}"
        disabled={bands.layers.size == most_bands}
        on.click={add_band()}
      >
        <Icon name={icons.plus}/>
      </Tool>
      <Tool
        label="Take the last band from pane {pane + 1}"
        disabled={not bands.is_banded()}
        on.click={remove_band()}
      >
        <Icon name={icons.minus}/>
      </Tool>
      <Tool
        label="Remove pane {pane + 1}"
        disabled={@draft.panes.size <= fewest_panes}
        on.click={await remove_pane()}
      >
        <Icon name={icons.trash_2}/>
      </Tool>
    </div>
    <div id="pane-{pane}-problems" class="problem" aria-live="polite">
      for band in 1..bands.layers.size {
        if bands.is_steep_at(band) { <p>{describe_problem(:steep_step(pane, band), @draft)}</p> }
      }
    </div>
  </li>
}

view Tool(label: Str, children: view(), ...button) {
  <button ... type="button" class="ghost icon" aria-label={label} data-tip={label}>
    children()
  </button>
}

view BandPicker(thickness: Band, on.pick: Band, ...button) {
  <menus.Select ... class="band">
    view label() {
      <Swatch thickness={thickness}/>
      <span>"{thickness}"</span>
    }
    for layers in 1..=thickest_band {
      <menus.Option selected={layers == thickness} on.click={on.pick(layers)}>
        <span class="sample"><Swatch thickness={layers}/></span>
        "{name_of(layers)}, {layers}"
      </menus.Option>
    }
  </menus.Select>
}
