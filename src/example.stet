// Purposes that a shop might have, for an editor who would rather not start from an empty draft.
import ../share/wording { Terms }

pub const purposes: List<Terms> = [
  Terms {
    title: "News and offers by email",
    explanation: "About twice a month we email you about new products, events and sales.",
    data_used: ["Name", "Email address"],
    recipients: ["Our marketing team", "Our email provider"],
    months: 24,
  },
  Terms {
    title: "Personal recommendations",
    explanation: "We look at what you've bought and viewed, to suggest things that you may like.",
    data_used: ["Purchase history", "Pages viewed"],
    recipients: ["Our shop team"],
    months: 12,
  },
  Terms {
    title: "Improving our website",
    explanation: "We measure how the site is used, to find pages that are slow or confusing.",
    data_used: ["Pages viewed", "Device and browser", "Approximate location"],
    recipients: ["Our web team", "Our analytics provider"],
    months: 14,
  },
  Terms {
    title: "Invitations to surveys",
    explanation: "After an order, we may ask you a few questions about how it went.",
    data_used: ["Email address", "Purchase history"],
    recipients: ["Our support team"],
    months: 6,
  },
]
