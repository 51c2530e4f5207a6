import sim

fn sorted_answer(amounts: [u32], spared: Size) -> u32 {
  amounts.sorted().reversed().get(spared) else 0
}

test "enough is the amount that a sort would find" (amounts: List<u32>, spared: u8) {
  expect enough_for(amounts, spared) == sorted_answer(amounts, spared)
}

data Listed { questions: [List<u32>] }

Listed is Questions {
  spec fn amount(self, question: Size, year: Int) -> u32 {
    @questions.get(question)?.get(year) else 0
  }

  fn fill(self, question: Size, part: Size, edit amounts: [u32]) {
    amounts.copy_from(@questions[question].chunk_up_to(part, years_per_part))
  }
}

fn expect_sorted_answers(questions: [List<u32>], spared: Size) {
  answers = enough_for_each(Listed { questions }, questions.size, questions[0].size, spared)
  expect answers == questions.map(amounts => sorted_answer(amounts, spared))
}

test "several questions get a sort's answers, with any ties" (seed: u8) {
  years = sim.one_of([1, 2 * years_per_part, 2 * years_per_part + 1, 5000])
  questions = List.filled_by(1 + Sim.below(2), _ => {
    (least, kinds) = (sim.one_of([0, 1, 900_000_000]), sim.one_of([1, 2, 50, 100_000_000]))
    rarity = sim.one_of([1, 1, 100])
    List.filled_by(
      years,
      _ => u32(if Sim.below(rarity) == 0 { least + Sim.below(kinds) } else { 0 }),
    )
  })

  expect_sorted_answers(questions, sim.one_of([0, years / 100, Sim.below(years), years - 1, years]))
}

test "a misleading sample doesn't change the answers" {
  years = 18 * years_per_part + 5
  rising = List.filled_by(years, year => u32(year))
  expect_sorted_answers([rising, rising.reversed()], each(0, 184, 9000, years - 1))
}

test "a sieve answers for the ranks between its ends, and counts their ties" {
  var amounts = [u32(0); years_per_part], sieve = Sieve { low: 5, high: 7 }
  for year in 0..100 { amounts[year] = u32(4 + year % 5) }
  sieve.sift(amounts)
  expect sieve.kept == List.filled(20, u32(6))
  expect [19, 20, 39, 40, 59, 60, 79, 80].map(spared => sieve.answer(spared))
    == [none, 7, 7, 6, 6, 5, 5, none]
}
