use barrio::{barrio, percent, run_year, Sliders, SHOCK_WEEK};
use std::process::Command;
use stet_economy::stet::{Error, ErrorKind};
use stet_economy::{BadScenario, BadWeek, Economy, Party, Percent, Shock, Week};

fn year(sliders: Sliders) -> Vec<Week> {
    run_year(sliders).unwrap()
}

/// Returns the demo's rows, one for each week.
fn rows(args: &[&str]) -> Vec<String> {
    let output = Command::new(env!("CARGO_BIN_EXE_barrio")).args(args).output().unwrap();
    assert!(output.status.success());
    String::from_utf8(output.stdout).unwrap().lines().skip(3).map(String::from).collect()
}

fn anas_average_power(sliders: Sliders) -> i64 {
    year(sliders).iter().map(|week| week.households[0].purchasing_power.units()).sum::<i64>() / 52
}

#[test]
fn without_a_shock_nothing_moves_and_nobody_goes_without() {
    let weeks = year(Sliders { shock: percent(0), ..Sliders::default() });
    for week in &weeks {
        assert_eq!((&week.goods, &week.contracts), (&weeks[0].goods, &weeks[0].contracts));
        assert!(week.households.iter().flat_map(|h| &h.purchases).all(|p| p.given_up == 0));
    }
}

#[test]
fn anas_raise_is_gone_before_her_next_one() {
    let weeks = year(Sliders::default());
    let ana = |number: usize| &weeks[number - 1].households[0];
    assert!(ana(SHOCK_WEEK).purchasing_power < percent(100));
    assert!(ana(13).purchasing_power > percent(100));
    assert_eq!(ana(25).income, ana(13).income);
    assert!(ana(25).purchasing_power < percent(100));

    let given_up: Vec<_> = ana(25).purchases.iter().filter(|p| p.given_up > 0).collect();
    assert_eq!(given_up.iter().map(|p| &p.good).collect::<Vec<_>>(), ["football"]);
}

#[test]
fn ana_loses_more_if_her_raises_are_rarer_or_the_index_is_later() {
    let usual = Sliders::default();
    let power = anas_average_power(usual);
    assert!(anas_average_power(Sliders { weeks_between_anas_raises: 26, ..usual }) < power);
    assert!(anas_average_power(Sliders { index_delay_weeks: 12, ..usual }) < power);
}

#[test]
fn a_bad_scenario_says_what_is_wrong() {
    let mut scenario = barrio(Sliders::default());
    scenario.contracts[0].payee = Party::Household("Anna".into());
    let Err(Error::Failed(problem)) = Economy::new(&scenario) else { panic!("it was accepted") };
    assert!(matches!(problem, BadScenario::UnknownParty { .. }));
    assert_eq!(problem.to_string(), "Ana's wage names the unknown household Anna");
}

#[test]
fn a_trigger_is_from_0_to_10_000_percent_as_an_indexation_is() {
    let cases = [("0", true), ("10000", true), ("10000.01", false), ("-0.01", false)];
    for (text, is_allowed) in cases {
        let value: Percent = text.parse().unwrap();
        let mut scenarios = [barrio(Sliders::default()), barrio(Sliders::default())];
        scenarios[0].contracts[0].trigger = value;
        scenarios[1].contracts[0].indexation = value;
        for scenario in &scenarios {
            match Economy::new(scenario) {
                Ok(_) => assert!(is_allowed, "{text} was accepted"),
                Err(Error::Call(error)) if !is_allowed => {
                    assert_eq!(error.kind, ErrorKind::InvalidArgument)
                }
                Err(error) => panic!("{text} was refused: {error}"),
            }
        }
    }
}

#[test]
fn an_economy_goes_on_after_a_refused_week() {
    let mut economy = Economy::new(&barrio(Sliders::default())).unwrap();
    let drought = Shock::OneGood { good: "soy".into(), change: percent(50) };
    assert!(matches!(economy.step(&[drought]), Err(Error::Failed(BadWeek::UnknownGood(_)))));
    assert!(matches!(
        economy.step(&[Shock::AllGoods(percent(-101))]),
        Err(Error::Call(error)) if error.kind == ErrorKind::InvalidArgument
    ));
    assert_eq!(economy.step(&[]).unwrap(), year(Sliders::default())[0]);
}

#[test]
fn a_hyperinflation_ends_in_a_refusal() {
    let mut economy = Economy::new(&barrio(Sliders::default())).unwrap();
    let refusal = (0..1000).find_map(|_| economy.step(&[Shock::AllGoods(percent(50))]).err());
    assert!(matches!(refusal, Some(Error::Failed(BadWeek::TooLarge))));
}

#[test]
fn a_town_of_a_thousand_households_runs_for_ten_years() {
    let mut town = barrio(Sliders::default());
    for number in town.households.len()..1000 {
        let (mut teacher, mut wage) = (town.households[2].clone(), town.contracts[2].clone());
        teacher.name = format!("teacher {number}");
        wage.payee = Party::Household(teacher.name.clone());
        town.households.push(teacher);
        town.contracts.push(wage);
    }

    let mut economy = Economy::new(&town).unwrap();
    let crawl = [Shock::AllGoods(percent(1))];
    let last = (0..520).map(|_| economy.step(&crawl).unwrap()).last().unwrap();
    assert_eq!((last.number, last.households.len()), (520, 1000));
    assert!(last.households[999].purchasing_power < percent(100));
}

#[test]
fn the_demo_prints_a_year_and_refuses_bad_arguments() {
    let run = |args: &[&str]| Command::new(env!("CARGO_BIN_EXE_barrio")).args(args).output();
    let table = String::from_utf8(run(&[]).unwrap().stdout).unwrap();
    assert!(table.contains("  13  130.33    127.99  107.12*"), "{table}");
    assert_eq!(table.lines().count(), 3 + 52);
    assert_eq!(run(&["lots"]).unwrap().status.code(), Some(2));
    assert_eq!(run(&["60", "2", "0"]).unwrap().status.code(), Some(1));
    assert_eq!(run(&["60", "2", "13", "0"]).unwrap().status.code(), Some(1));
    assert_eq!(run(&["60", "2", "13", "4", "1"]).unwrap().status.code(), Some(2));

    let refused = run(&["60", "2", "13", "53"]).unwrap();
    assert_eq!(refused.status.code(), Some(1));
    assert!(String::from_utf8(refused.stderr).unwrap().contains("Ana's wage needs paydays"));
}

/// The file is what the demo printed before there were paydays.
#[test]
fn weekly_paydays_print_the_same_rows_as_ever() {
    let expected: Vec<_> = include_str!("weekly_rows.txt").lines().collect();
    assert_eq!(rows(&[]), expected);
    assert_eq!(rows(&["60", "2", "13", "1"]), expected);

    // Ana can't pay the rent that rises in week 34, so it brings Rosa no star.
    assert_eq!(&rows(&["1000", "2", "52"])[33][..58], "  34  868.22    868.22   11.70    96.35    63.98    63.79 ");
}

#[test]
fn monthly_paydays_move_no_price_and_no_star() {
    let (weekly, monthly) = (rows(&[]), rows(&["60", "2", "13", "4"]));
    let stars = |row: &str| row.match_indices('*').map(|(at, _)| at).collect::<Vec<_>>();
    assert_eq!(monthly.len(), 52);
    for (weekly, monthly) in weekly.iter().zip(&monthly) {
        assert_eq!(monthly[..22], weekly[..22]);
        assert_eq!(stars(monthly), stars(weekly), "{monthly}");
    }

    assert!(monthly[..2].iter().all(|row| &row[22..31] == "  101.12 "));
    assert_ne!(monthly[12], weekly[12]);
}

#[test]
fn the_paydays_slider_moves_just_anas_wage_and_rent() {
    let weeks = year(Sliders { weeks_between_anas_paydays: 4, ..Sliders::default() });
    for week in &weeks {
        for contract in &week.contracts {
            let is_waiting = contract.name.starts_with("Ana's") && week.number % 4 != 1;
            assert_eq!(contract.not_yet_due > 0, is_waiting);
        }
    }

    let ana = &weeks[0].households[0];
    assert_eq!((ana.income, ana.counted_income), (72_000_000, 18_000_000));
    assert_eq!(ana.allowance, 12_000_000);
}

#[test]
fn the_week_is_set_apart_from_very_high_prices() {
    assert!(rows(&["11000"])[51].starts_with("  52 10170.45  "));
    assert!(rows(&["1000000"])[2].starts_with("   3 171646.68 "));
}

#[test]
fn cheaper_supplies_print_the_same_table_as_no_shock() {
    let run = |arg| Command::new(env!("CARGO_BIN_EXE_barrio")).arg(arg).output().unwrap();
    assert_eq!(rows(&["0"]).len(), 52);
    assert_eq!(run("-50"), run("0"));
    assert_eq!(run("-100"), run("0"));

    let refused = run("-100.01");
    assert_eq!(refused.status.code(), Some(1));
    assert!(refused.stdout.is_empty() && refused.stderr.starts_with(b"barrio: "));
}
