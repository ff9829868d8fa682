// Runs the built server with a history that's longer than README.md's.
import /test/long_history

fn main() { long_history.run(incident_count: 8_000) }
