// The ways that a script can fail. Each names the part that it was trying.

pub data WrongAnswer { part: Text }
pub data TooSlow { part: Text }
