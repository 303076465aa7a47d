// Uses the package for a news story, a recipe and a poll.

import fractions { Denominators, Ratio, Tolerance }

fn main() {
  // A relative tolerance suits chances, since it stays in proportion to a small one.
  roughly: Tolerance = :relative(Ratio(5, 100))
  round_numbers: Denominators = :one_of([2, 3, 4, 5, 7, 10, 20, 50, 100, 1000, 10_000])
  for (outcome, trains) in [("on time", 6643), ("late", 1437), ("canceled", 98), ("derailed", 1)] {
    share = fractions.approximate(Ratio(trains, 10_000), roughly, round_numbers)
    Console.print("Trains {outcome}: {share.write(:chance)}")
  }

  // A cook only has some measures, and a cup holds 240 ml.
  measures: Denominators = :one_of([2, 3, 4, 8])
  for (ingredient, ml) in [("flour", 660), ("milk", 163), ("oil", 28), ("sugar", 239)] {
    cups = fractions.approximate(Ratio(ml, 240), :absolute(Ratio(1, 50)), measures, :amount)
    Console.print("Cups of {ingredient}: {cups.write(:characters, :about)}")
  }

  // A poll's answers get one denominator, and should add up to everyone who was asked.
  answers = ["Yes", "No", "Unsure"]
  votes = [612, 355, 237]
  poll = fractions.approximate_shares(votes, :absolute(Ratio(1, 50)), :up_to(20))
  for at, share in poll.parts { Console.print("{answers[at]}: {share.write(:chance)}") }
  if not poll.adds_up { Console.print("These don't add up, because of rounding.") }

  // Hundredths aren't rounded again, so their percentages add up whenever they do.
  hundredths = fractions.approximate_shares(votes, :absolute(Ratio(1, 100)), :one_of([100]))
  for at, share in hundredths.parts { Console.print("{answers[at]}: {share.write(:percent)}") }
  if not hundredths.percentages_add_up { Console.print("These don't add up, because of rounding.") }
}
