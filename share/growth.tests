import ./samples { newsletter }

test "more data, another recipient or a longer time is growth" {
  expect has_grown(newsletter, Terms { ..newsletter, data_used: ["Email address", "Name", "Age"] })
  expect has_grown(newsletter, Terms {
    ..newsletter,
    recipients: ["Our shop", "Mailroom Ltd", "Ads"],
  })

  expect has_grown(newsletter, Terms { ..newsletter, months: 13 })
}

test "taking something away doesn't make up for an addition" {
  expect has_grown(newsletter, Terms { ..newsletter, data_used: ["Age"], months: 1 })
  expect has_grown(newsletter, Terms { ..newsletter, recipients: ["Our shop", "Ads"] })
  expect has_grown(newsletter, Terms { ..newsletter, data_used: ["Name"], months: 13 })
}

test "a name has to match as a whole, and in the same list" {
  expect has_grown(newsletter, Terms { ..newsletter, data_used: [each("Email", "Our shop")] })
}

test "the same terms, fewer of them or other words aren't growth" {
  expect not has_grown(newsletter, newsletter)
  expect not has_grown(newsletter, Terms { ..newsletter, data_used: ["Name"], months: 11 })
  expect not has_grown(newsletter, Terms { ..newsletter, title: "News", explanation: "Weekly." })
}

test "names are compared ignoring case, order and spaces at their ends" {
  expect not has_grown(newsletter, Terms { ..newsletter, data_used: [" name ", "EMAIL ADDRESS"] })
  expect missing_from(["Café"], ["CAFÉ", "Cafe"]) == ["Cafe"]
}
