// Why the server turned a request down. The code is for the editor, and the message for its user.
pub data Refusal { code: Code, message: Text }

pub type Code =
  | bad_request
  | bad_map
  | no_such_map
  | stale_version
  | id_in_use
  | too_many_calls
  | stopped
  | too_large
  | full
  | idle
  | shutting_down

pub fn Refusal.new(code: Code, take message: Text) -> Refusal { Refusal { code, message } }
