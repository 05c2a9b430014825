// A place on a ballot, in words.
pub fn ordinal(number: Int) -> Text {
  suffix = match number % 10 {
    _ if 11 <= number % 100 <= 13 => "th"
    1 => "st"
    2 => "nd"
    3 => "rd"
    else => "th"
  }

  "{number}{suffix}"
}

expect [1, 2, 3, 4, 11, 12, 13, 21, 52].map(ordinal).join(" ")
  == "1st 2nd 3rd 4th 11th 12th 13th 21st 52nd"
