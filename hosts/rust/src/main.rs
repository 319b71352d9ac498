//! Prints a year in the barrio. The arguments stand in for sliders.
use barrio::{barrio, run_year, Sliders};
use std::io::{self, Write};
use std::{env, error::Error, ffi::OsString, fmt::Display, process::ExitCode};
use stet_economy::{Contract, HouseholdWeek, Party, Week};

const USAGE: &str = "usage: barrio [SHOCK_PERCENT [INDEX_DELAY_WEEKS [WEEKS_BETWEEN_ANAS_RAISES \
    [WEEKS_BETWEEN_ANAS_PAYDAYS]]]]";

const WEEK_WIDTH: usize = 4;
const PRICES_WIDTH: usize = 8;
const PUBLISHED_WIDTH: usize = 10;
/// This leaves out the space for a star, which follows each household's figure.
const HOUSEHOLD_WIDTH: usize = 8;

// The print macros panic if the output has been closed, so this program doesn't use them. If
// standard error is closed, there's nowhere left to say so, and the exit code has to do.
fn main() -> ExitCode {
    let Some(sliders) = read_sliders(env::args_os().skip(1)) else {
        let _ = writeln!(io::stderr(), "{USAGE}");
        return ExitCode::from(2);
    };
    match print_year(sliders) {
        Ok(()) => ExitCode::SUCCESS,
        Err(error) if is_closed_pipe(&*error) => ExitCode::SUCCESS,
        Err(error) => {
            let _ = writeln!(io::stderr(), "barrio: {error}");
            ExitCode::FAILURE
        }
    }
}

/// A reader such as `head` may stop once it has seen enough.
fn is_closed_pipe(error: &(dyn Error + 'static)) -> bool {
    error.downcast_ref::<io::Error>().is_some_and(|error| error.kind() == io::ErrorKind::BrokenPipe)
}

fn read_sliders(args: impl Iterator<Item = OsString>) -> Option<Sliders> {
    let mut sliders = Sliders::default();
    for (position, arg) in args.enumerate() {
        let arg = arg.to_str()?;
        match position {
            0 => sliders.shock = arg.parse().ok()?,
            1 => sliders.index_delay_weeks = arg.parse().ok()?,
            2 => sliders.weeks_between_anas_raises = arg.parse().ok()?,
            3 => sliders.weeks_between_anas_paydays = arg.parse().ok()?,
            _ => return None,
        }
    }
    Some(sliders)
}

fn print_year(sliders: Sliders) -> Result<(), Box<dyn Error>> {
    let weeks = run_year(sliders)?;
    let mut out = io::stdout().lock();
    writeln!(out, "Purchasing power, where 100 covers the week. A * marks a rise in income.\n")?;
    writeln!(out, "{}", heading(&weeks[0].households))?;
    let contracts = barrio(sliders).contracts;
    let mut last = &weeks[0];
    for week in &weeks {
        writeln!(out, "{}", row(week, last, &contracts).trim_end())?;
        last = week;
    }
    Ok(())
}

fn heading(households: &[HouseholdWeek]) -> String {
    let mut heading = format!("{:>WEEK_WIDTH$}", "week");
    add_column(&mut heading, "prices", PRICES_WIDTH);
    add_column(&mut heading, "published", PUBLISHED_WIDTH);
    for household in households {
        add_column(&mut heading, &household.name, HOUSEHOLD_WIDTH);
        heading.push(' ');
    }
    format!("{heading} Ana gives up")
}

fn row(week: &Week, last: &Week, contracts: &[Contract]) -> String {
    let mut row = format!("{:>WEEK_WIDTH$}", week.number);
    add_column(&mut row, week.actual_level, PRICES_WIDTH);
    add_column(&mut row, week.published.level, PUBLISHED_WIDTH);
    for household in &week.households {
        let income = |week| weekly_income(&household.name, week, contracts);
        add_column(&mut row, household.purchasing_power, HOUSEHOLD_WIDTH);
        row.push(if income(week) > income(last) { '*' } else { ' ' });
    }
    format!("{row} {}", given_up(&week.households[0]))
}

/// Aligns the entry to the right. One that fills its column is still set apart from the last.
fn add_column(row: &mut String, entry: impl Display, width: usize) {
    let text = entry.to_string();
    if text.len() >= width && !row.ends_with(' ') {
        row.push(' ');
    }
    *row += &format!("{text:>width$}");
}

/// What the household's weekly contracts paid it, and the weekly amounts of the others. Cash and
/// counted income both rise on paydays, so neither would show when a raise came.
fn weekly_income(household: &str, week: &Week, contracts: &[Contract]) -> i64 {
    let payee = Party::Household(household.into());
    let own = week.contracts.iter().zip(contracts).filter(|(now, _)| now.payee == payee);
    own.map(|(now, terms)| if terms.paydays.every_weeks == 1 { now.paid } else { now.amount }).sum()
}

fn given_up(household: &HouseholdWeek) -> String {
    let missed = household.purchases.iter().rev().filter(|purchase| purchase.given_up > 0);
    let items: Vec<_> = missed.map(|each| format!("{} {}", each.given_up, each.good)).collect();
    items.join(", ")
}

#[cfg(test)]
mod tests {
    use super::*;

    /// A row keeps to the columns' widths unless two figures would run together. This tries every
    /// mix of widths, with stars and without, though the sliders can't reach them all.
    #[test]
    fn every_figure_is_set_apart_and_stays_in_its_column_where_it_fits() {
        let contracts = barrio(Sliders::default()).contracts;
        let first = run_year(Sliders::default()).unwrap().remove(0);
        let figures = ["0.07", "1000.00", "10000.00", "100000.00", "1000000.00", "10000000000.00"];
        for choice in 0..figures.len().pow(4) {
            let pick = |place| figures[choice / figures.len().pow(place) % figures.len()];
            for (raise, mark) in [(0, " "), (1, "*")] {
                let mut week = first.clone();
                week.actual_level = pick(0).parse().unwrap();
                week.published.level = pick(1).parse().unwrap();
                week.contracts.iter_mut().for_each(|contract| contract.paid += raise);
                let mut expected = format!("1 {} {}", pick(0), pick(1));
                let mut padded = format!("   1{:>8}{:>10}", pick(0), pick(1));
                for (household, place) in week.households.iter_mut().zip([2, 3, 3, 2]) {
                    household.purchasing_power = pick(place).parse().unwrap();
                    expected += &format!(" {}{mark}", pick(place));
                    padded += &format!("{:>8}{mark}", pick(place));
                }

                let reads_right =
                    |row: &str| row.split_whitespace().eq(expected.split_whitespace());
                let row = row(&week, &first, &contracts);
                assert!(reads_right(&row), "{row}");
                if reads_right(&padded) {
                    assert_eq!(row.trim_end(), padded.trim_end());
                }
            }
        }
    }
}
