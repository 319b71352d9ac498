//! Runs the sample as a program, and checks what it prints and how it ends.
use std::ffi::OsString;
use std::io;
use std::process::{Command, Stdio};

fn sample(args: &[OsString]) -> Command {
    let mut command = Command::new(env!("CARGO_BIN_EXE_barrio"));
    command.args(args);
    command
}

fn words(args: &[&str]) -> Vec<OsString> {
    args.iter().map(OsString::from).collect()
}

fn table(args: &[&str]) -> String {
    let output = sample(&words(args)).output().unwrap();
    assert!(output.status.success() && output.stderr.is_empty(), "{output:?}");
    String::from_utf8(output.stdout).unwrap()
}

/// Returns the table's rows, one for each week.
fn rows(args: &[&str]) -> Vec<String> {
    table(args).lines().skip(3).map(String::from).collect()
}

#[test]
fn the_default_sliders_print_a_year_with_weekly_paydays() {
    let expected = include_str!("default_table.txt");
    assert_eq!(table(&[]), expected);
    assert_eq!(table(&["60", "2", "13", "1"]), expected);
}

#[test]
fn cheaper_supplies_print_the_same_table_as_no_shock() {
    assert_eq!(rows(&["0"]).len(), 52);
    assert_eq!(table(&["-50"]), table(&["0"]));
    assert_eq!(table(&["-100"]), table(&["0"]));
}

/// Ana can't pay the rent that rises in week 34, so Rosa's column has no star.
#[test]
fn a_weekly_raise_that_goes_unpaid_brings_no_star() {
    let row = &rows(&["1000", "2", "52"])[33];
    assert_eq!(&row[..58], "  34  868.22    868.22   11.70    96.35    63.98    63.79 ");
}

#[test]
fn monthly_paydays_move_no_price_and_no_star() {
    let (weekly, monthly) = (rows(&[]), rows(&["60", "2", "13", "4"]));
    let stars = |row: &str| row.match_indices('*').map(|(at, _)| at).collect::<Vec<_>>();
    assert_eq!(monthly.len(), 52);
    for (weekly, monthly) in weekly.iter().zip(&monthly) {
        assert_eq!(monthly[..22], weekly[..22]);
        assert_eq!(stars(monthly), stars(weekly), "{monthly}");
    }

    assert!(monthly[..2].iter().all(|row| &row[22..31] == "  101.12 "));
    assert_ne!(monthly[12], weekly[12]);
}

#[test]
fn the_week_is_set_apart_from_very_high_prices() {
    assert!(rows(&["11000"])[51].starts_with("  52 10170.45  "));
    assert!(rows(&["1000000"])[2].starts_with("   3 171646.68 "));
}

const GOOD_ARGUMENTS: [&str; 4] = ["60", "2", "13", "4"];

/// Returns a fifth number, and each bad argument in each position.
fn unreadable_arguments() -> Vec<Vec<OsString>> {
    let mut bad_ones = words(&["lots", ""]);
    #[cfg(unix)]
    for not_utf8 in [&b"60\xb0"[..], b"\xff", b"1\xc3", b"\xed\xa0\x80"] {
        bad_ones.push(std::os::unix::ffi::OsStringExt::from_vec(not_utf8.to_vec()));
    }

    let mut lists = vec![words(&["60", "2", "13", "4", "1"])];
    for position in 0..=GOOD_ARGUMENTS.len() {
        for bad in &bad_ones {
            lists.push([words(&GOOD_ARGUMENTS[..position]), vec![bad.clone()]].concat());
        }
    }
    lists
}

/// Numbers that the library refuses, each with some words from its reason.
const REFUSALS: [(&[&str], &str); 4] = [
    (&["-100.01"], "shocks[0]"),
    (&["60", "2", "0"], "adjustments"),
    (&["60", "2", "13", "0"], "paydays"),
    (&["60", "2", "13", "53"], "Ana's wage needs paydays"),
];

#[test]
fn an_unreadable_argument_gets_the_usage_line_and_code_2() {
    for args in unreadable_arguments() {
        let output = sample(&args).output().unwrap();
        assert_eq!(output.status.code(), Some(2), "{args:?}");
        assert!(output.stdout.is_empty() && output.stderr.starts_with(b"usage: barrio "));
    }
}

#[test]
fn a_refused_number_gets_the_reason_and_code_1() {
    for (args, reason) in REFUSALS {
        let output = sample(&words(args)).output().unwrap();
        let message = String::from_utf8(output.stderr).unwrap();
        assert_eq!(output.status.code(), Some(1), "{args:?}");
        assert!(message.starts_with("barrio: ") && message.contains(reason), "{message}");
        assert!(output.stdout.is_empty());
    }
}

/// A pipe whose reader has already ended.
fn closed_pipe() -> Stdio {
    io::pipe().unwrap().1.into()
}

#[test]
fn the_sample_ends_quietly_if_its_output_is_closed() {
    let output = sample(&[]).stdout(closed_pipe()).output().unwrap();
    assert_eq!(String::from_utf8(output.stderr).unwrap(), "");
    assert_eq!(output.status.code(), Some(0));
}

#[test]
fn every_ending_keeps_its_exit_code_whichever_outputs_are_closed() {
    let mut endings = vec![(words(&GOOD_ARGUMENTS), 0)];
    endings.extend(REFUSALS.map(|(args, _)| (words(args), 1)));
    endings.extend(unreadable_arguments().into_iter().map(|args| (args, 2)));

    for (args, code) in endings {
        for stdout in [Stdio::null, closed_pipe] {
            for stderr in [Stdio::null, closed_pipe] {
                let status = sample(&args).stdout(stdout()).stderr(stderr()).status().unwrap();
                assert_eq!(status.code(), Some(code), "{args:?}");
            }
        }
    }
}
