# Villager behavior trees

A library for a village game in Rust. SPEC.md says what it's for.
