// The command that will drive the library.
fn main() {}
