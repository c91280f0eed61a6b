// The value of --floor, where a number that's too near 0 for a float mustn't be taken for 0.
import ./pooling { Floor }

pub data FloorOption { value: Floor }

pub const zero = FloorOption { value: 0.0 }

const smallest_above_zero = 5e-324

pub FloorOption is Shown {
  fn text(self) -> Text { "{@value}" }
}

pub FloorOption is FromText {
  misfit = "must be a number from 0 to 0.5"

  fn read(text: Str) -> FloorOption? {
    var number = try text.to_float()
    if number == 0.0 and not is_zero(text) { number = smallest_above_zero.copysign(number) }
    FloorOption { value: try Floor.of(number) }
  }
}

fn is_zero(number: Str) -> Bool {
  (digits, _) = number.lower_ascii().cut('e')
  not digits.bytes.any(digit => digit is '1'..='9')
}
