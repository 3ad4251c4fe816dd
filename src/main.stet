import ./calendar

fn main() {}
