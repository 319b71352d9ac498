//! An invented neighborhood, and a year of it after a devaluation.
use std::error::Error;
use stet_economy::{
    Calendar, Contract, Economy, Good, Household, IndexSchedule, Need, Party, Percent, Scenario,
    Shock, Shop, Week,
};

pub const SHOCK_WEEK: usize = 3;

/// What a family can change.
#[derive(Clone, Copy)]
pub struct Sliders {
    /// The rise in the cost of every shop's supplies.
    pub shock: Percent,
    pub index_delay_weeks: usize,
    pub weeks_between_anas_raises: usize,
    /// For both her wage and her rent, starting in week 1.
    pub weeks_between_anas_paydays: usize,
}

impl Default for Sliders {
    fn default() -> Self {
        Sliders {
            shock: percent(60),
            index_delay_weeks: 2,
            weeks_between_anas_raises: 13,
            weeks_between_anas_paydays: 1,
        }
    }
}

/// Runs a year. A step is quick, so a program can do this again whenever a slider moves.
pub fn run_year(sliders: Sliders) -> Result<Vec<Week>, Box<dyn Error>> {
    let mut economy = Economy::new(&barrio(sliders))?;
    let devaluation = [Shock::AllGoods(sliders.shock)];
    let mut weeks = Vec::new();
    for number in 1..=52 {
        weeks.push(economy.step(if number == SHOCK_WEEK { &devaluation } else { &[] })?);
    }
    Ok(weeks)
}

/// Ana is a cashier, Beto a butcher with monthly raises, Carla a teacher whose raises make up for
/// 70% of inflation, and Rosa a pensioner who is also Ana's landlady.
#[rustfmt::skip]
pub fn barrio(sliders: Sliders) -> Scenario {
    let home = |name: &str| Party::Household(name.into());
    let store = |name: &str| Party::Shop(name.into());
    let anas_raises = every(sliders.weeks_between_anas_raises);
    let on_anas_paydays = |contract: Contract| Contract {
        paydays: Calendar { first_week: 1, every_weeks: sliders.weeks_between_anas_paydays },
        ..contract
    };
    Scenario {
        households: vec![
            household("Ana", &[("bread", 8), ("milk", 12), ("yerba", 3), ("beef", 4), ("football", 2)]),
            household("Beto", &[("bread", 8), ("beef", 6), ("milk", 8), ("yerba", 4), ("football", 3)]),
            household("Carla", &[("bread", 6), ("milk", 10), ("yerba", 3), ("beef", 5), ("tango", 2)]),
            household("Rosa", &[("bread", 4), ("milk", 6), ("yerba", 4), ("beef", 4), ("tango", 4)]),
        ],
        shops: vec![
            shop("grocer", 1, 1_500_000, &[("bread", 2_500, 1_000), ("milk", 1_500, 650), ("yerba", 4_000, 1_600)]),
            shop("butcher", 2, 1_200_000, &[("beef", 12_000, 5_400)]),
            shop("club", 8, 800_000, &[("football", 10_000, 2_000), ("tango", 12_000, 2_000)]),
        ],
        contracts: vec![
            on_anas_paydays(contract("Ana's wage", store("grocer"), home("Ana"), 180_000, anas_raises, 100)),
            contract("Beto's wage", store("butcher"), home("Beto"), 212_000, every(4), 100),
            contract("Carla's wage", Party::Outside, home("Carla"), 188_000, every(13), 70),
            contract("Rosa's pension", Party::Outside, home("Rosa"), 71_000, every(13), 100),
            on_anas_paydays(contract("Ana's rent", home("Ana"), home("Rosa"), 60_000, every(17), 100)),
            contract("Beto's rent", home("Beto"), Party::Outside, 60_000, every(17), 100),
            contract("Carla's rent", home("Carla"), Party::Outside, 60_000, every(26), 100),
            contract("grocer's rent", store("grocer"), Party::Outside, 400_000, every(17), 100),
            contract("butcher's rent", store("butcher"), Party::Outside, 220_000, every(26), 100),
            contract("coaches' wages", store("club"), Party::Outside, 480_000, every(13), 100),
        ],
        index: IndexSchedule { surveys: every(4), delay_weeks: sliders.index_delay_weeks },
    }
}

pub fn percent(whole: i64) -> Percent {
    Percent::from_units(whole * 100)
}

fn cents(pesos: i64) -> i64 {
    pesos * 100
}

fn every(weeks: usize) -> Calendar {
    Calendar { first_week: weeks, every_weeks: weeks }
}

fn household(name: &str, list: &[(&str, i64)]) -> Household {
    let needs = list.iter().map(|&(good, quantity)| Need { good: good.into(), quantity });
    Household { name: name.into(), savings: 0, shopping_list: needs.collect() }
}

/// Each good is a name, a price and the cost of its supplies, in pesos.
fn shop(name: &str, review_weeks: usize, sales_pesos: i64, goods: &[(&str, i64, i64)]) -> Shop {
    let goods = goods.iter().map(|&(name, price, supplies)| Good {
        name: name.into(),
        price: cents(price),
        supply_cost: cents(supplies),
    });
    Shop {
        name: name.into(),
        goods: goods.collect(),
        reviews: every(review_weeks),
        thin_below: percent(90),
        usual_sales: cents(sales_pesos),
    }
}

fn contract(
    name: &str,
    payer: Party,
    payee: Party,
    weekly_pesos: i64,
    adjustments: Calendar,
    indexation: i64,
) -> Contract {
    let (amount, indexation) = (cents(weekly_pesos), percent(indexation));
    let (paydays, trigger) = (every(1), percent(0));
    Contract { name: name.into(), payer, payee, amount, paydays, adjustments, indexation, trigger }
}
