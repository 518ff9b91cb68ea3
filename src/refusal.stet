// Why a request was refused. The client gets "ERR" and the case's name. Nothing has changed, except
// that a rider's own upload may have counted that ride as finished, as README.md describes.
pub type Refusal =
  | unknown   // There's no such command.
  | token     // The first line wasn't a LOGIN with a known token.
  | busy      // There were too many wrong tokens, or the rider or the server has no place free.
  | denied    // The caller may not do that.
  | bad       // An argument is missing, malformed or out of range.
  | exists    // A rider already has that name.
  | missing   // There's no such rider, ride or baseline, or nothing for that day.
  | gap       // A ride with a lower number has to be uploaded first.
  | conflict  // A different ride already has that number.
  | future    // The ride is dated after today, or the baseline isn't dated before today.
  | past      // A rider's own new ride is dated over 365 days before today.
  | full      // There's no room for more.
