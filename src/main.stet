import ./nights

fn main() {}
