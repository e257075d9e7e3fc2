// Why a command was turned down, in words that finish the sentence "Sorry, …". A refused command
// changes nothing.
pub data Refusal { reason: Text }

pub fn Refusal.new(reason: Str) -> Refusal { Refusal { reason } }
