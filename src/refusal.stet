// A reason, worded for the user, why a command won't do what it was asked.
pub data Refusal { message: Text }

pub fn because(take message: Text) -> Refusal { Refusal { message } }
