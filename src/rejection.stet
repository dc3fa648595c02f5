// Why a supervisor's request was rejected. The reply is "ERR" and the case's name.
pub type Rejection =
  | unknown_command
  | bad_arguments
  | unknown_tag
  | unknown_reader
  | unknown_kind
  | other_kind  // The tag is already in an item of another kind.
  | tag_in_use  // Another item has the tag.
  | full        // There's no room for more.
