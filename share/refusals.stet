// The refusal of an answer whose notice has been replaced, which the page tells from the others.
import calls { CallError }

pub const replaced_message = "The notice has been replaced, so your answer wasn't recorded. Please read the new version and answer again."

// Its code won't do, since Stet gives the same one to a yes that another answer has overtaken.
pub fn is_for_replaced_notice(refusal: CallError) -> Bool { refusal.message == replaced_message }
