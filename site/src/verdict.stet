// The verdict on a loose leaf: how good it is, and the choice of setting it or throwing it away.
import ./rules/colors { name_of }
import ./rules/grade { Grade, grade, star_marks }
import ./rules/sheet { Sheet }
import ./stars { Stars }
import ./workshop

// This takes the place of the controls, so both views stay clear. Its buttons are at the far end
// from the blade's, where a late push can't land on them.
pub view Verdict(leaf: Sheet, on.set) {
  live wanted = workshop.job.wanted()
  live earned = grade(leaf, @wanted)
  live color = if @wanted.is_banded() { "true to its bands" } else { name_of(@wanted.at(0)) }
  live rival = workshop.job.grade_of(workshop.job.chosen)
  live is_keeper = @earned.stars() > 0 and @earned.true_color >= (@rival?.true_color else 0)

  <section class="verdict" aria-label="Your leaf">
    <div class="findings">
      <header>
        <Stars count={@earned.stars()}/>
        <h2>{headline(@earned)}</h2>
      </header>
      <p class="figures">
        "{@earned.true_color}% {@color} · covers {@earned.breadth}% of the pane"
      </p>
      if @rival is some(present) {
        <small>"The leaf that's there now is {present.true_color}%."</small>
      } else if star_marks.get(@earned.stars()) is some(mark) {
        <small>"The next star is at {mark}%."</small>
      }
      if workshop.job.set_aside is not none { <small>"Your next leaf is waiting."</small> }
    </div>
    <div class="choices">
      <button class.primary={@is_keeper} autofocus={@is_keeper} on.click={on.set()}>
        "Set it in the lantern"
      </button>
      <button
        class.primary={not @is_keeper}
        autofocus={not @is_keeper}
        on.click={workshop.discard_leaf()}
      >
        "Peel another"
      </button>
    </div>
  </section>
}

fn headline(earned: Grade) -> Str {
  if earned.true_color == 100 { return "Flawless" }
  if earned.breadth < 75 { return "It tore off short" }
  match earned.stars() {
    3 => "A beautiful leaf"
    2 => "A good leaf"
    1 => "A streaky leaf"
    else => "Pretty, but the wrong color"
  }
}
