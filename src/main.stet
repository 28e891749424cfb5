import ./trail

fn main() {}
