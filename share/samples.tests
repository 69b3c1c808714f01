// The purpose that most tests start from.
import ./wording { Terms }

pub const newsletter = Terms {
  title: "Newsletter",
  explanation: "We send you our news.",
  data_used: ["Email address", "Name"],
  recipients: ["Our shop", "Mailroom Ltd"],
  months: 12,
}
