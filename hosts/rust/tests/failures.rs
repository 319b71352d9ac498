//! How the demo ends when its arguments or its output aren't what it expects.
#![cfg(unix)]
use std::ffi::OsStr;
use std::io;
use std::os::unix::ffi::OsStrExt;
use std::process::{Command, Stdio};

fn demo() -> Command {
    Command::new(env!("CARGO_BIN_EXE_barrio"))
}

/// A pipe whose reader has already ended.
fn closed_pipe() -> Stdio {
    io::pipe().unwrap().1.into()
}

#[test]
fn an_argument_that_is_not_utf8_gets_the_usage_line() {
    let output = demo().arg(OsStr::from_bytes(b"60\xb0")).output().unwrap();
    assert_eq!(output.status.code(), Some(2));
    assert!(output.stderr.starts_with(b"usage: barrio "));
}

#[test]
fn the_demo_ends_quietly_if_its_output_is_closed() {
    let output = demo().stdout(closed_pipe()).output().unwrap();
    assert_eq!(String::from_utf8(output.stderr).unwrap(), "");
    assert_eq!(output.status.code(), Some(0));
}

#[test]
fn every_ending_keeps_its_exit_code_whichever_outputs_are_closed() {
    let good: [&[u8]; 4] = [b"60", b"2", b"13", b"4"];
    let mut endings = vec![(good.to_vec(), 0), (vec![b"60", b"2", b"0"], 1)];
    for count in 0..=good.len() {
        for bad in [&b"lots"[..], b"", b"\xff", b"1\xc3", b"\xed\xa0\x80"] {
            endings.push(([&good[..count], &[bad]].concat(), 2));
        }
    }

    for (args, code) in endings {
        for stdout in [Stdio::null, closed_pipe] {
            for stderr in [Stdio::null, closed_pipe] {
                let mut demo = demo();
                demo.args(args.iter().map(|arg| OsStr::from_bytes(arg)));
                let status = demo.stdout(stdout()).stderr(stderr()).status().unwrap();
                assert_eq!(status.code(), Some(code), "{args:?}");
            }
        }
    }
}
