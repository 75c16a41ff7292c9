// Why a request was rejected. The client gets "ERR" and the case's name.
pub type Rejection =
  | unknown      // There's no such command.
  | forbidden    // The command is for another role.
  | args         // It has the wrong number of arguments.
  | bad          // An argument is malformed or out of range.
  | no_category  // No category has that name.
  | no_profile   // The administrator hasn't set this reviewer up.
  | ticket       // The reviewer has no case in hand with that ticket.
  | missing      // Nothing has that key or name.
  | conflict     // The key is in use for something different, or its report closed another way.
  | open         // The report hasn't closed yet, or its appeal is undecided.
  | final        // The report's one appeal has been decided.
  | full         // A quota has been reached, or memory is short.
