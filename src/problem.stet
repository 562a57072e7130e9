// The failure that any module may raise when the user has made a mistake.

// Something that the user has to mend in the input, the options or a question. It exits with 2.
pub data Problem { message: Text }
