// Something in an input file that can't be understood. It stops the run, since a guess could leak a
// note or hide a gap.
pub data Mistake { line: Int, message: Text }
