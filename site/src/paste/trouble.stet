// Why a line can't be read, and how she can mend it.

pub type Trouble =
  | no_weight
  | two_weights
  | unclear_weight
  | crowded_weight
  | no_name
  | repeated_number
  | weight_in_heading
  | stray_colon
  | other_sculpture(named: Text, heading: Text)

pub fn Trouble.advice(self) -> Text {
  match self {
    :no_weight => "has no weight that can be read."
    :two_weights => "has two numbers that could be its weight. Put a unit after just the right one."
    :unclear_weight =>
      "needs one weight with its unit, and a note that doesn't begin with a number."
    :crowded_weight => "has commas, so its weight needs a column to itself."
    :no_name => "needs a mark or a name before its weight."
    :repeated_number => "has the same number as an earlier casting."
    :weight_in_heading => "ends in a colon like a heading, but seems to hold a weight. "
      + "Take out the colon if it's a wax, or the number if it's a heading."
    :stray_colon =>
      "has a colon in its name. " + "Give a heading a line of its own, or else take out the colon."
    :other_sculpture(named, heading) => "is under {heading} but names another sculpture, {named}. "
      + "Move it under a heading “{named}:”. If it's {heading}'s, write just its mark, section and "
      + "weight, with quotes round a name that has a comma."
  }
}
