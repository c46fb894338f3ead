// Why a request was refused. The client gets "ERR" and the case's name.
pub type Refusal =
  | unknown     // There's no such command.
  | args        // It has the wrong number of arguments, or moves after a position.
  | bad         // An argument is malformed.
  | stale       // The latest entry isn't the one that came after AT.
  | busy        // The magnet hasn't finished its last order.
  | idle        // There's no order to stop.
  | same        // The move would begin and end on one spot.
  | empty       // There's no piece on that spot.
  | nothing     // There's no entry left to take back.
  | too_many    // The position has more pieces of some kind than the set does.
  | lifted      // The piece is in a hand already, or for STOP, some piece is.
  | not_lifted  // The piece isn't in a hand.
  | blocked     // The piece would touch another if it were set down there.
  | ahead       // There's no such report or entry yet. The server may have restarted.
  | forgotten   // Some of the reports or entries that it needs are no longer kept.
