// Runs villagers' behavior trees for a game whose world, movement and clock stay in Rust.

import ./src/parser
