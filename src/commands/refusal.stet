// An input that can't be used, with the message for the user.
pub data Refused { message: Text }
