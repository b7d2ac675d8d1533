// Something wrong with the contract or the log, in words for the person who wrote it.

// There's no line if the fault is in the file as a whole, such as a missing clause.
pub data Mistake { line: Int? = none, message: Text }
