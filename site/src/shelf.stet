// The row of lanterns to choose from, with the stars that each has earned.
import widgets/tabs
import ./bench
import ./rules/designs { Design }
import ./rules/grade { most_stars }
import ./workshop

pub view Shelf() {
  // A leaf that's under way has to be finished before another lantern takes the bench.
  live others =
    Design.all.filter(design => design != workshop.job.design).map(design => Int(design))

  <tabs.Tabs
    id="lanterns"
    class="shelf"
    aria-label="Lanterns"
    items={Design.all}
    selected={workshop.job.design}
    disabled={if bench.is_busy { @others } else { [] }}
    on.select={workshop.take_up(value)}
  >
    view label(design) {
      stars = workshop.stars_for(design)
      {design.title}
      if stars > 0 {
        <small>" ★ {stars}/{design.panes().size * most_stars}"</small>
      }
    }
  </tabs.Tabs>
}
