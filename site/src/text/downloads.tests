import ../rules/cleared
import ../rules/payout
import ../rules/person { Person }
import ../testing/builders { march, moved }
import ../testing/pats_cast { ada, sani, small_month, small_network, small_plan }

// Ada joins Sani on the 10th, and outranks him. So he has an item that earns nothing.
test "the statements have every item of every payee" {
  members = moved(small_network(), ada, sani, 10)
  text = statements(members, payout.settle(members, small_plan, small_month))
  expect text.starts_with("\u{feff}")
  expect text.lines() == [
    "Paid to,From,First date,Last date,Volume,Fees,Rate (%),Paid below (%),Earned",
    "Pat,Ada,2027-03-09,2027-03-10,12.00,12.00,70.00,55.00,1.80",
    "Pat,Bayo,2027-03-12,2027-03-12,6.00,4.00,70.00,40.00,1.20",
    "Pat,Sade,2027-03-15,2027-03-15,15.00,1.00,70.00,55.00,0.15",
    "Sade,Ada,2027-03-09,2027-03-09,9.00,10.00,55.00,55.00,0.00",
    "Sade,Sade,2027-03-15,2027-03-15,15.00,1.00,55.00,0.00,0.55",
    "Sani,Ada,2027-03-10,2027-03-10,3.00,2.00,40.00,55.00,0.00",
    "Sani,Bayo,2027-03-12,2027-03-12,6.00,4.00,40.00,40.00,0.00",
    "Ada,Ada,2027-03-09,2027-03-10,12.00,12.00,55.00,0.00,6.60",
    "Bayo,Bayo,2027-03-12,2027-03-12,6.00,4.00,40.00,0.00,1.60",
    "The company,Ada,2027-03-09,2027-03-10,12.00,12.00,100.00,70.00,3.60",
    "The company,Bayo,2027-03-12,2027-03-12,6.00,4.00,100.00,70.00,1.20",
    "The company,Sade,2027-03-15,2027-03-15,15.00,1.00,100.00,70.00,0.30",
  ]
}

test "a cleared month's statements have one row for each payee" {
  paid = cleared.keep(payout.settle(small_network(), small_plan, small_month[..2])).payout()
  expect statements(small_network(), paid).lines()[1..] == [
    "Pat,Items cleared,,,12.00,,55.00,,0.00",
    "Sade,Items cleared,,,12.00,,55.00,,0.00",
    "Ada,Items cleared,,,12.00,,55.00,,6.60",
    "The company,Items cleared,,,,12.00,100.00,,5.40",
  ]
}

test "a sum keeps every kobo" {
  expect [0, 5, 50, 123_456_701].map(number) == ["0.00", "0.05", "0.50", "1234567.01"]
  expect [-2, -100, -120_050].map(number) == ["-0.02", "-1.00", "-1200.50"]
}

test "a name in a pay run can't run as a formula, or move its sums to other columns" {
  (name, cell) = each(("Obi, Ada", "Obi, Ada"), (`Ada "Two"`, `Ada "Two"`), ("=1+1", "'=1+1"))
  members = network.empty.with_details(none, Person { name, role: :agent })
  run = PayRun { month: march(1).year_month(), earnings: Map(), corrections: [], debts: Map() }
  text = payments(members, run)
  expect text.starts_with("\u{feff}")
  expect csv.rows(text.lines()[1], ',') == [[cell, "0.00", "0.00", "0.00", "0.00", "0.00"]]
}
