// Doses a pool with chlorine and acid in pulses, for a controller that's written in Rust.
