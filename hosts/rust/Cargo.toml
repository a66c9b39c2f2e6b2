[package]
name = "placenames"
version = "0.1.0"
edition = "2021"

[dependencies]
stet_sameplace = { path = "../../dist/rust" }
