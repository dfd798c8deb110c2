// The three passes that lesson 4 hands to a trainee. There's nothing here but their soundings.
import ./overlap { Overlap }
import ./pass_name { PassName }
import ./ray { ShipX }
import ./swath { Swath }

// Where each pass is run, and which way.
pub table Line | pass_name: PassName | ship_x: ShipX | is_reversed: Bool {
  left         | :left               | -240          | false
  middle       | :middle             | 0             | true
  right        | :right              | 240           | false
}

pub data Survey { left: Swath, middle: Swath, right: Swath }

pub fn Survey.swath(self, line: Line) -> Swath {
  match line {
    :left => @left
    :middle => @middle
    :right => @right
  }
}

pub fn Survey.left_overlap(self) -> Overlap { Overlap(@left, @middle) }

pub fn Survey.right_overlap(self) -> Overlap { Overlap(@middle, @right) }
