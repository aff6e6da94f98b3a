[package]
name = "delay_desk"
version = "0.1.0"
edition = "2021"

[dependencies]
stet_knockon = { path = "../../dist/rust" }
