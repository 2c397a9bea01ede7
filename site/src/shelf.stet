// The row of lanterns to choose from, with the stars that each has earned.
import icons { Icon }
import widgets/tabs
import ./rules/design { most_designs }
import ./rules/draft { Draft }
import ./rules/grade { most_stars }
import ./rules/presets { Preset }
import ./workshop

type Place = given(Preset) | own

const places: List<Place> = Preset.all.map(preset => Place.given(preset)) + [Place.own]

pub view Shelf() {
  live selected: Place = if workshop.is_on_own { :own } else { :given(workshop.job.preset) }

  // A leaf that's under way has to be finished before another lantern takes the bench.
  live others = List.filled_by(places.size, at => at).filter(at => places[at] != @selected)

  <tabs.Tabs
    id="lanterns"
    class="shelf"
    aria-label="Lanterns"
    items={places}
    selected={@selected}
    disabled={if workshop.job.has_leaf_under_way() { @others } else { [] }}
    on.select={go_to(value)}
  >
    view label(place) {
      match place {
        :given(preset) => {
          {preset.title}
          <Tally stars={workshop.stars_for(preset)} panes={preset.panes().size}/>
        }
        :own => "Your own"
      }
    }
  </tabs.Tabs>
}

fn go_to(place: Place) {
  match place {
    :given(preset) => workshop.take_up(:given(preset))
    :own => workshop.take_up_own()
  }
}

view Tally(stars: Int, panes: Int) {
  if stars > 0 {
    <small class="tally">" ★ {stars}/{panes * most_stars}"</small>
  }
}

// The player's designs, to choose among.
pub view OwnShelf(on.design: Draft) {
  <div class="designs" role="group" aria-label="Your designs">
    for job in workshop.own_jobs key job.own?.serial {
      <button
        data-tip={job.title()}
        aria-pressed={job.key() == workshop.job.key()}
        disabled={workshop.job.has_leaf_under_way()}
        on.click={workshop.take_up(job.key())}
      >
        <span>{job.title()}</span>
        <Tally stars={job.stars()} panes={job.panes.size}/>
      </button>
    }
    <button
      class="tool"
      disabled={workshop.job.has_unsettled_leaf()}
      on.click={on.design(Draft.of(workshop.job))}
    >
      <Icon name={icons.pencil}/>"Change design"
    </button>
    if workshop.own_jobs.size < most_designs {
      <button
        class="tool"
        disabled={workshop.job.has_leaf_under_way()}
        on.click={on.design(Draft())}
      >
        <Icon name={icons.plus}/>"New design"
      </button>
    }
  </div>
}

pub view BareBench(on.design: Draft) {
  <section class="bare">
    <h2>"Lanterns of your own"</h2>
    <p>
      "Give each pane bands of color, and steer the crack from one to the next. "
      "There's room here for {most_designs} designs."
    </p>
    <button class="primary" on.click={on.design(Draft())}>"Design a lantern"</button>
  </section>
}
