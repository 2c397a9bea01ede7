// How good a leaf is for a pane.
import ./sheet { Layers, Sheet, area }

pub type Percent = Int where 0 <= it <= 100
pub const most_stars = 3

// How much of the pane the leaf covers, and how much it covers with the right color.
pub data Grade { breadth: Percent, true_color: Percent }

// Both figures are rounded down, so 100 is kept for a leaf that's perfect.
pub fn grade(leaf: Sheet, wanted: Layers) -> Grade {
  claim result.true_color == leaf.points.count(thickness => thickness == wanted) * 100 / area
  claim (result.true_color == 100) == every thickness in leaf.points { thickness == wanted }
  claim result.breadth == leaf.points.count(thickness => thickness > 0) * 100 / area

  Grade {
    breadth: leaf.points.count(thickness => thickness > 0) * 100 / area,
    true_color: leaf.points.count(thickness => thickness == wanted) * 100 / area,
  }
}

// How much true color it takes to earn each star.
pub const star_marks: [Percent; 3] = [40, 65, 85]

pub fn Grade.stars(self) -> Int { star_marks.count(mark => @true_color >= mark) }
