// A customer's fingers, from left to right as they lie on the table.

pub table Finger | label: Str {
  left_little    | "Left little"
  left_ring      | "Left ring"
  left_middle    | "Left middle"
  left_index     | "Left index"
  left_thumb     | "Left thumb"
  right_thumb    | "Right thumb"
  right_index    | "Right index"
  right_middle   | "Right middle"
  right_ring     | "Right ring"
  right_little   | "Right little"
}
