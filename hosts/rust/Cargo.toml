[package]
name = "chorus"
version = "0.1.0"
edition = "2021"

[dependencies]
stet_lockstep = { path = "../../dist/rust" }
