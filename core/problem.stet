// Why a call gave no answer. A number is a position in the list that the caller passed.
pub type Problem =
  | bad_frequency
  | bad_position(Int)
  | bad_source(Int)
  | no_such_dish(Int)
  | bad_measurement(Int)
  | bad_option(OptionName)
  | poor_fit
  | not_settled
  | out_of_range

pub type OptionName = reference | max_misfit | tolerance | max_rounds | min_partners | max_residual

Problem is Shown {
  fn text(self) -> Text {
    match self {
      :bad_frequency => "the frequency isn't a finite number above zero"
      :bad_position(at) => "the position of dish {at} isn't finite"
      :bad_source(at) => "source {at} isn't on the sky, or its flux isn't finite"
      :no_such_dish(at) => "measurement {at} names a dish that isn't in the list"
      :bad_measurement(at) => "measurement {at} isn't flagged, but is too large or not a number"
      :bad_option(option) => "the option {option.name} is outside its range"
      :poor_fit => "half of the dishes would be faulty, so suspect the sources, the noise, max_misfit or max_residual"
      :not_settled => "the gains were still moving after max_rounds rounds"
      :out_of_range => "the numbers are too large or too small for 64-bit floats to work with"
    }
  }
}
