// The small parts that the screens about the past share.
import locale
import ../../share/reason { Reason }
import ../../src/history { Listing }

// These are in UTC, so that they can be compared with a time that's given to Coverage.
pub fn utc_text(moment: Moment) -> Text { locale.date_time(moment, time_style: :long, zone: "UTC") }

// This tells apart two purposes that have the same title.
pub fn versions_text(purpose: Listing) -> Text {
  removal = purpose.removed_in.map(version => ", removed in version {version}") else ""
  "Added in version {purpose.added_in}{removal}"
}

pub view ReasonLink(reason: Reason) {
  match reason {
    :withdrew(receipt) => <a href="/receipts/{receipt}">{reason.label()}</a>
    :grew(version) | :removed(version) => <a href="/notice/{version}">{reason.label()}</a>
    :disabled => "{reason.label()}"
  }
}
