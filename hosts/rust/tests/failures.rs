//! How the demo ends when its arguments or its output aren't what it expects.
#![cfg(unix)]
use std::ffi::OsStr;
use std::io;
use std::os::unix::ffi::OsStrExt;
use std::process::{Command, Stdio};

fn demo() -> Command {
    Command::new(env!("CARGO_BIN_EXE_barrio"))
}

/// A pipe whose reader has already ended.
fn closed_pipe() -> Stdio {
    io::pipe().unwrap().1.into()
}

#[test]
fn an_argument_that_is_not_utf8_gets_the_usage_line() {
    let output = demo().arg(OsStr::from_bytes(b"60\xb0")).output().unwrap();
    assert_eq!(output.status.code(), Some(2));
    assert!(output.stderr.starts_with(b"usage: barrio "));
}

#[test]
fn the_demo_ends_quietly_if_its_output_is_closed() {
    let output = demo().stdout(closed_pipe()).output().unwrap();
    assert_eq!(String::from_utf8(output.stderr).unwrap(), "");
    assert_eq!(output.status.code(), Some(0));
}
