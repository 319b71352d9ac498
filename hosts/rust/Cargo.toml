[package]
name = "barrio"
version = "0.1.0"
edition = "2021"

[dependencies]
stet_economy = { path = "../../dist/rust" }
