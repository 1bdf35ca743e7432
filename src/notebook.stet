// All that the player knows. Everything that's shown before the accusation is made from this, so it
// can't give the plug away.
import ./group { Group }
import ./layout { Layout, Part, Watts }
import ./ledger { Finding, agrees }
import ./machine { Machine }

pub data Notebook {
  layout: Layout,
  allowance: Size,
  readings: List<Watts?>,
  boundaries: List<Group> = [],
  hints: List<Text> = [],  // each different one that was given
  has_rehearsed: Bool = false,
} where readings.size == layout.belts.size

pub fn Notebook.readings_taken(self) -> Int { @readings.count(reading => reading is not none) }

pub fn Notebook.readings_left(self) -> Int { @allowance - @readings_taken() }

pub fn Notebook.belts_read(self) -> List<Int> {
  @layout.belts_where((index, _) => @readings[index] is not none)
}

pub fn Notebook.finding(self, boundary: Group) -> Finding {
  ledger.finding(@layout, @readings, boundary)
}

// The parts that none of the player's own boundaries has cleared. The readings may clear more, but
// finding the boundary that shows it is the game.
pub fn Notebook.suspects(self) -> Group {
  claim every part: Part {
    result.has(part) == (part < @layout.part_count() and not @is_cleared_by(@boundaries, part))
  }

  // The cheat is never crossed off.
  claim every machine: Machine {
    if machine.layout == @layout and agrees(machine, @readings) { result.has(machine.plug) }
  }

  whole = @layout.whole()
  var suspects = whole
  for boundary in @boundaries {
    match @finding(boundary) {
      :inside => suspects = suspects.without(whole.without(boundary))
      :outside => suspects = suspects.without(boundary)
      :undecided => {}
    }
  }

  suspects
}

// One of these boundaries shows the plug to be on the other side from the part.
spec fn Notebook.is_cleared_by(self, boundaries: [Group], part: Int) -> Bool {
  any boundary in boundaries {
    @finding(boundary) == if boundary.has(part) { :outside } else { :inside }
  }
}
