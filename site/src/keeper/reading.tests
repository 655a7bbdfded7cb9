import ../tank/established
import ../tank/tank { with_bacteria }

test "5,000 of each kind of bacteria are enough, and plenty of one don't make up for the other" {
  opening = established.tank()
  expect Reading(with_bacteria(opening, 5000, 5000)).verdict == :healthy
  expect Reading(with_bacteria(opening, 4999, 30_000)).verdict == :few_bacteria
  expect Reading(with_bacteria(opening, 30_000, 4999)).verdict == :few_bacteria
}
