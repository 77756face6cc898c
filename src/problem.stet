// A fault in a help screen, which stops any example from being checked.
pub data Problem { line_number: Int, message: Text }
