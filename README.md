# knockon

A library for Rust that predicts how a train delay spreads. SPEC.md says what it's for.
