import ./measure

fn main() {}
