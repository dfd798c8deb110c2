// The three passes that lesson 4 hands to a trainee. There's nothing here but their soundings.
import ./overlap { Overlap }
import ./ray { ShipX }
import ./swath { Swath }

pub table Line | label: Str    | ship_x: ShipX | is_reversed: Bool {
  left         | "Left pass"   | -240          | false
  middle       | "Middle pass" | 0             | true
  right        | "Right pass"  | 240           | false
}

pub data Survey { left: Swath, middle: Swath, right: Swath }

pub fn Survey.swath(self, line: Line) -> Swath {
  match line {
    :left => @left
    :middle => @middle
    :right => @right
  }
}

pub fn Survey.left_overlap(self) -> Overlap { Overlap(@left, @middle) }

pub fn Survey.right_overlap(self) -> Overlap { Overlap(@middle, @right) }
