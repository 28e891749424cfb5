import ./plan

fn main() {}
