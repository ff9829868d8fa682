// Runs the built server with every quota full.
import /test/full_size

// With "main" and "spare", that's the quota.
fn main() { full_size.run(component_count: 1_998) }
