import ./entries

fn main() {}
