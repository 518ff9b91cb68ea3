// Why a request was refused. The client gets "ERR" and the case's name, and nothing has changed.
pub type Refusal =
  | unknown  // There's no such command.
  | bad      // An argument is missing, malformed or out of range.
  | exists   // A rider already has that name.
  | full     // There's no room for more.
