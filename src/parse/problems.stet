pub module

// Why a file can't be parsed. Lines count from 1.
pub data Problem { line: Int, message: Text }
