// The cards that cover the side view while there's nothing to push.
import ./rules/colors { name_of }
import ./rules/grade { Grade, grade, most_stars, star_marks }
import ./rules/sheet { Sheet }
import ./workshop

pub view Verdict(on.set) {
  if workshop.job.loose is some(leaf) {
    <LooseLeaf leaf={leaf} on.set={on.set()}/>
  } else if workshop.job.is_block_spent() {
    <section class="verdict" aria-label="A spent block">
      <h2>"This block is too thin for {name_of(workshop.job.wanted().thickest())}"</h2>
      <p>"Every leaf that you peeled took its layers with it."</p>
      <button class="primary" autofocus on.click={workshop.replace_block(workshop.job)}>
        "Take a fresh block"
      </button>
    </section>
  }
}

view LooseLeaf(leaf: Sheet, on.set) {
  live wanted = workshop.job.wanted()
  live earned = grade(leaf, @wanted)
  live color = if @wanted.is_banded() { "true to its bands" } else { name_of(@wanted.at(0)) }
  live rival = workshop.job.grade_of(workshop.job.chosen)
  live is_keeper = @earned.stars() > 0 and @earned.true_color >= (@rival?.true_color else 0)

  <section class="verdict" aria-label="Your leaf">
    <Stars count={@earned.stars()}/>
    <h2>{headline(@earned)}</h2>
    <p class="figures">"{@earned.true_color}% {@color} · covers {@earned.breadth}% of the pane"</p>
    if @rival is some(present) {
      <small>"The leaf that's there now is {present.true_color}%."</small>
    } else if star_marks.get(@earned.stars()) is some(mark) {
      <small>"The next star is at {mark}%."</small>
    }
    <div class="row">
      <button class.primary={@is_keeper} autofocus={@is_keeper} on.click={on.set()}>
        "Set it in the lantern"
      </button>
      <button
        class.primary={not @is_keeper}
        autofocus={not @is_keeper}
        on.click={workshop.discard_leaf()}
      >
        "Peel another"
      </button>
    </div>
  </section>
}

fn headline(earned: Grade) -> Str {
  if earned.true_color == 100 { return "Flawless" }
  if earned.breadth < 75 { return "It tore off short" }
  match earned.stars() {
    3 => "A beautiful leaf"
    2 => "A good leaf"
    1 => "A streaky leaf"
    else => "Pretty, but the wrong color"
  }
}

pub view Stars(count: Int) {
  <span class="stars" role="img" aria-label="{count} of {most_stars} stars">
    for star in 0..most_stars { <span class.is-earned={star < count}>"★"</span> }
  </span>
}
