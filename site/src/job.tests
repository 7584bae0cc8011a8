import ./changes { as_it_happened }

fn atlas() -> Job {
  Job(
    Ticket {
      number: 1,
      title: "Atlas",
      description: "",
      due: 10,
      steps: [
        Step { task: :glue, handwork: 1, drying: 2, presses: [:lying] },
        Step { task: :back, handwork: 1, drying: 1 },
      ],
    },
    0,
  )
}

test "a book stays in its press until it's taken out, but leaves the rack once it's dry" {
  var job = atlas()
  job.begin_step(:ivy, :lying, as_it_happened)
  job.spend_quarter(:handwork, :fair)
  job.finish_handwork(1)
  job.spend_quarter(:usual_drying, :fair)
  expect job.begin_emptying(:ivy) fails Impossible.wrong_stage
  job.spend_quarter(:usual_drying, :fair)
  job.spend_quarter(:no_binder, :fair)
  expect job.press() == :lying and job.dry_since() == 3

  job.begin_emptying(:ruth)
  expect job.press() == :lying and job.binder() == :ruth
  job.spend_quarter(:handwork, :fair)
  job.finish_handwork(5)
  expect job.press() is none and job.step().task == :back

  job.begin_step(:tomas, none, as_it_happened)
  for _ in 0..6 { job.spend_quarter(:handwork, :fair) }
  job.finish_handwork(11)
  job.spend_quarter(:usual_drying, :fair)
  expect job.left_at() == 12 and job.lateness(50) == 2 and job.stay(50) == 12
  expect job.hours() == Hours { handwork: 8, usual_drying: 3, no_binder: 1 }
}

test "a job that's still in the shop is late only once its time has passed" {
  expect [9, 10, 11].map(now => atlas().lateness(now)) == [0, 0, 1]
}

test "work that the ticket doesn't allow is refused" {
  var job = atlas()
  expect job.finish_handwork(0) fails Impossible.wrong_stage
  expect job.begin_step(:ivy, none, as_it_happened) fails Impossible.wrong_press
  expect job.begin_step(:ivy, :standing, as_it_happened) fails Impossible.wrong_press
  job.begin_step(:ivy, :lying, as_it_happened)
  expect job.begin_step(:ruth, :lying, as_it_happened) fails Impossible.wrong_stage
  job.end_step(1)
  expect job.begin_step(:ivy, none, as_it_happened) fails Impossible.wrong_binder
}
