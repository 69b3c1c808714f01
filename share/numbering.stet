// A receipt's number as it's printed.
pub fn receipt_name(number: Int) -> Text { "No. {number.zero_pad(6)}" }
