// Fills a larger memory than test/refusal_log.stet does. The gate doesn't run this, so run it from
// an empty folder, with the built server in PROGRAM and a free port in PORT.
import ../test/refusal_log { check_log_of_full_memory }

fn main() { check_log_of_full_memory(megabytes: 128) }
