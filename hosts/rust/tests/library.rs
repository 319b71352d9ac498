//! Calls the generated crate on the sample's barrio.
use barrio::{barrio, percent, run_year, Sliders, SHOCK_WEEK};
use stet_economy::stet::{Error, ErrorKind};
use stet_economy::{BadScenario, BadWeek, Economy, Party, Percent, Shock, Week};

fn year(sliders: Sliders) -> Vec<Week> {
    run_year(sliders).unwrap()
}

fn anas_average_power(sliders: Sliders) -> i64 {
    year(sliders).iter().map(|week| week.households[0].purchasing_power.units()).sum::<i64>() / 52
}

#[test]
fn without_a_shock_nothing_moves_and_nobody_goes_without() {
    let weeks = year(Sliders { shock: percent(0), ..Sliders::default() });
    for week in &weeks {
        assert_eq!((&week.goods, &week.contracts), (&weeks[0].goods, &weeks[0].contracts));
        assert!(week.households.iter().flat_map(|h| &h.purchases).all(|p| p.given_up == 0));
    }
}

#[test]
fn anas_raise_is_gone_before_her_next_one() {
    let weeks = year(Sliders::default());
    let ana = |number: usize| &weeks[number - 1].households[0];
    assert!(ana(SHOCK_WEEK).purchasing_power < percent(100));
    assert!(ana(13).purchasing_power > percent(100));
    assert_eq!(ana(25).income, ana(13).income);
    assert!(ana(25).purchasing_power < percent(100));

    let given_up: Vec<_> = ana(25).purchases.iter().filter(|p| p.given_up > 0).collect();
    assert_eq!(given_up.iter().map(|p| &p.good).collect::<Vec<_>>(), ["football"]);
}

#[test]
fn ana_loses_more_if_her_raises_are_rarer_or_the_index_is_later() {
    let usual = Sliders::default();
    let power = anas_average_power(usual);
    assert!(anas_average_power(Sliders { weeks_between_anas_raises: 26, ..usual }) < power);
    assert!(anas_average_power(Sliders { index_delay_weeks: 12, ..usual }) < power);
}

#[test]
fn a_bad_scenario_says_what_is_wrong() {
    let mut scenario = barrio(Sliders::default());
    scenario.contracts[0].payee = Party::Household("Anna".into());
    let Err(Error::Failed(problem)) = Economy::new(&scenario) else { panic!("it was accepted") };
    assert!(matches!(problem, BadScenario::UnknownParty { .. }));
    assert_eq!(problem.to_string(), "Ana's wage names the unknown household Anna");
}

#[test]
fn a_trigger_is_from_0_to_10_000_percent_as_an_indexation_is() {
    let cases = [("0", true), ("10000", true), ("10000.01", false), ("-0.01", false)];
    for (text, is_allowed) in cases {
        let value: Percent = text.parse().unwrap();
        let mut scenarios = [barrio(Sliders::default()), barrio(Sliders::default())];
        scenarios[0].contracts[0].trigger = value;
        scenarios[1].contracts[0].indexation = value;
        for scenario in &scenarios {
            match Economy::new(scenario) {
                Ok(_) => assert!(is_allowed, "{text} was accepted"),
                Err(Error::Call(error)) if !is_allowed => {
                    assert_eq!(error.kind, ErrorKind::InvalidArgument)
                }
                Err(error) => panic!("{text} was refused: {error}"),
            }
        }
    }
}

#[test]
fn an_economy_goes_on_after_a_refused_week() {
    let mut economy = Economy::new(&barrio(Sliders::default())).unwrap();
    let drought = Shock::OneGood { good: "soy".into(), change: percent(50) };
    assert!(matches!(economy.step(&[drought]), Err(Error::Failed(BadWeek::UnknownGood(_)))));
    assert!(matches!(
        economy.step(&[Shock::AllGoods(percent(-101))]),
        Err(Error::Call(error)) if error.kind == ErrorKind::InvalidArgument
    ));
    assert_eq!(economy.step(&[]).unwrap(), year(Sliders::default())[0]);
}

#[test]
fn a_hyperinflation_ends_in_a_refusal() {
    let mut economy = Economy::new(&barrio(Sliders::default())).unwrap();
    let refusal = (0..1000).find_map(|_| economy.step(&[Shock::AllGoods(percent(50))]).err());
    assert!(matches!(refusal, Some(Error::Failed(BadWeek::TooLarge))));
}

#[test]
fn a_town_of_a_thousand_households_runs_for_ten_years() {
    let mut town = barrio(Sliders::default());
    for number in town.households.len()..1000 {
        let (mut teacher, mut wage) = (town.households[2].clone(), town.contracts[2].clone());
        teacher.name = format!("teacher {number}");
        wage.payee = Party::Household(teacher.name.clone());
        town.households.push(teacher);
        town.contracts.push(wage);
    }

    let mut economy = Economy::new(&town).unwrap();
    let crawl = [Shock::AllGoods(percent(1))];
    let last = (0..520).map(|_| economy.step(&crawl).unwrap()).last().unwrap();
    assert_eq!((last.number, last.households.len()), (520, 1000));
    assert!(last.households[999].purchasing_power < percent(100));
}

#[test]
fn the_paydays_slider_moves_just_anas_wage_and_rent() {
    let weeks = year(Sliders { weeks_between_anas_paydays: 4, ..Sliders::default() });
    for week in &weeks {
        for contract in &week.contracts {
            let is_waiting = contract.name.starts_with("Ana's") && week.number % 4 != 1;
            assert_eq!(contract.not_yet_due > 0, is_waiting);
        }
    }

    let ana = &weeks[0].households[0];
    assert_eq!((ana.income, ana.counted_income), (72_000_000, 18_000_000));
    assert_eq!(ana.allowance, 12_000_000);
}
