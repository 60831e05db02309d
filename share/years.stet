// The years that a memoir can speak of. They go back before anyone's birth, for the stories that
// she was told as a child.
pub type Year = Int where 1800 <= it <= 2200, "Enter a year of four digits, such as 1962."
