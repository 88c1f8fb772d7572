// The code of the refusal that tells the page to ask about the colleagues who are still at work.
pub const ask_first = "ask_first"
