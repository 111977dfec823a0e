[package]
name = "player"
version = "0.1.0"
edition = "2021"

[dependencies]
stet_sargam = { path = "../../dist/rust" }
