// memq, a job queue that admits jobs by their memory grant. It has no commands yet.
fn main() {}
