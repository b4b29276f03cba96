[package]
name = "village"
version = "0.1.0"
edition = "2021"

[dependencies]
stet_villagers = { path = "../../dist/rust" }
