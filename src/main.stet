import ./stakes

fn main() {}
