const ana: Party = :household("Ana")
const beto: Party = :household("Beto")

fn bill(payer: Party, payee: Party, due: Cents) -> Bill { Bill { payer, payee, due } }

fn amounts_paid(bills: [Bill], anas_savings: Cents = 0) -> List<Int> {
  var savings = Totals.new()
  savings.add(ana, anas_savings)
  settle(bills, savings).payments.map(payment => Int(payment.paid))
}

test "a wage arrives before the rent is due, wherever it's listed" {
  expect amounts_paid([bill(ana, beto, 60), bill(:shop("bakery"), ana, 100)]) == [60, 100]
}

test "a household that's short pays its first bills first" {
  bills = [bill(ana, beto, 60), bill(ana, :outside, 60), bill(ana, :outside, 5)]
  expect amounts_paid(bills, anas_savings: 100) == [60, 40, 0]
}

test "a landlord gets only what the tenant could pay" {
  settled = settle([bill(:outside, ana, 45), bill(ana, beto, 60)], Totals.new())
  expect settled.received.of(beto) == 45 and settled.unpaid.of(ana) == 15
}

test "money from another household can pay only the bills that are listed later" {
  expect amounts_paid([bill(ana, beto, 60), bill(beto, :outside, 20)], 60) == [60, 20]
  expect amounts_paid([bill(beto, :outside, 20), bill(ana, beto, 60)], 60) == [0, 60]
}

test "households that owe each other don't make money out of nothing" {
  expect amounts_paid([bill(ana, beto, 60), bill(beto, ana, 60)]) == [0, 0]
}
