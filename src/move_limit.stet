// How many moves the user allows. It can be any whole number, even one that no Int can hold.
pub type MoveLimit { digits: Text }

pub MoveLimit is Shown {
  fn text(self) -> Text { @digits }
}

pub MoveLimit is FromText {
  misfit = "has to be a whole number from 0 up"

  fn read(text: Str) -> MoveLimit? {
    if text.is_empty() or not text.bytes.all(byte => byte.is_digit()) { return none }
    first = text.bytes.find_where(byte => byte != '0') else text.size - 1
    MoveLimit { digits: text[first..] }
  }
}

// No order is as many moves away as the largest Int, so that stands for any larger limit.
pub fn MoveLimit.count(self) -> Int { @digits.to_int() else Int.max_value() }
