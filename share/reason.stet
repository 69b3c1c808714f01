// Why a period of cover ended.
pub type Reason = withdrew(receipt: Int) | grew(version: Int) | removed(version: Int) | disabled

pub fn Reason.label(self) -> Text {
  match self {
    :withdrew(_) => "Withdrew"
    :grew(version) => "Grew in version {version}"
    :removed(version) => "Removed in version {version}"
    :disabled => "Account disabled"
  }
}
