// Proposes hand rankings for an invented deck. The command comes once its parts are there.
fn main() {}
