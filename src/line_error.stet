// A reason to refuse an input file. Lines count from 1, and there's none if the fault is in the
// file as a whole.
pub data LineError { line_number: Int?, message: Text }

pub fn at(line_number: Int, message: Str) -> LineError { LineError { line_number, message } }

pub fn whole_file(message: Str) -> LineError { LineError { line_number: none, message } }
