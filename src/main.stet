import ./locks
import ./measure

fn main() {}
