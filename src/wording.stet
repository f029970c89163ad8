// Words a number of officers, for the page and for refusals.

pub spec fn officer_words(count: Int) -> [u8] {
  decimal_with_commas(count) + if count == 1 { " officer" } else { " officers" }
}

pub fn officers(count: Int) -> Text {
  claim result == officer_words(count)

  count.with_noun("officer")
}
