// Why the trees can't be joined as asked. It has a line for the reason, and one for each detail.
pub data Refused { lines: List<Text> }
