// The page tells this refusal from others, since it counts as being told of a new wording.
pub const replaced_message = "The notice has been replaced, so your answer wasn't recorded. Please read the new version and answer again."
