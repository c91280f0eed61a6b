// How a command ends. Only main turns this into a message and an exit code.

// How a command ended, and what it has to say on standard error.
pub data Outcome { exit_code: u8 = 0, message: Text? = none }

// The run is refused, with exit code 1.
pub data Failure { message: Text }
