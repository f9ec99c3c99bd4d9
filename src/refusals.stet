// The one way in which any module turns input down.

// What's wrong with the input, worded for the user. Callers put the file and the line in front.
pub data Refusal { message: Text }
