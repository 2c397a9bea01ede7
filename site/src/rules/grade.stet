// How good a leaf is for a pane.
import ./bands { Bands }
import ./sheet { Sheet, area, lanes }

pub type Percent = Int where 0 <= it <= 100
pub const most_stars = 3

// How much of the pane the leaf covers, and how much it covers with the right color.
pub data Grade { breadth: Percent, true_color: Percent }

// The share of a leaf's points that are as thick as their own bands.
pub spec fn share_matching(leaf: Sheet, wanted: Bands) -> Int {
  range_list(0, area).count(at => leaf.points[at] == wanted.at(at / lanes)) * 100 / area
}

// Both figures are rounded down, so 100 is kept for a leaf that's perfect.
pub fn grade(leaf: Sheet, wanted: Bands) -> Grade {
  claim result.true_color == share_matching(leaf, wanted)
  claim (result.true_color == 100)
    == every at in 0..area { leaf.points[at] == wanted.at(at / lanes) }
  claim result.breadth == leaf.points.count(thickness => thickness > 0) * 100 / area

  var matching = 0
  for at in 0..area {
    if leaf.points[at] == wanted.at(at / lanes) { matching += 1 }
  }

  Grade {
    breadth: leaf.points.count(thickness => thickness > 0) * 100 / area,
    true_color: matching * 100 / area,
  }
}

// How much true color it takes to earn each star.
pub const star_marks: [Percent; 3] = [40, 65, 85]

pub fn Grade.stars(self) -> Int { star_marks.count(mark => @true_color >= mark) }
