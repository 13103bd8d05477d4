// Finds what happens several times in a row, such as workdays or long weeks.

// The positions from `start` up to, but not including, `end`.
internal data Run { start: Size, end: Size } where start < end

// Returns each unbroken run of true flags, in order.
internal fn find_runs(flags: [Bool]) -> List<Run> {
  claim every run in result { is_whole_run(flags, run) }
  claim every run: Run {
    if is_whole_run(flags, run) { result.has(run) }
  }

  claim are_in_order(result)
  claim every start in 0..flags.size {
    every end in start + 1..=flags.size {
      if are_all_true(flags, start, end) {
        any run in result { run.start <= start and end <= run.end }
      }
    }
  }

  claim every index in 0..flags.size {
    if flags[index] {
      any run in result { run.start <= index < run.end }
    }
  }

  var runs = List<Run>(), start = 0
  for index, flag in flags {
    invariant 0 <= start <= index and (start == 0 or not flags[start - 1])
    invariant every earlier in start..index { flags[earlier] }

    // Every run found so far is whole.
    invariant every run in runs { is_whole_run(flags, run) }

    // No true flag before `start` has been missed.
    invariant every earlier in 0..start {
      if flags[earlier] {
        any run in runs { run.start <= earlier < run.end }
      }
    }

    if flag { continue }
    if start < index { runs.push(Run { start, end: index }) }
    start = index + 1
  }

  if start < flags.size { runs.push(Run { start, end: flags.size }) }
  runs
}

// Every flag in the run is true, and it can't be extended at either end.
internal spec fn is_whole_run(flags: [Bool], run: Run) -> Bool {
  run.end <= flags.size
    and are_all_true(flags, run.start, run.end)
    and (run.start == 0 or not flags[run.start - 1])
    and (run.end == flags.size or not flags[run.end])
}

internal spec fn are_in_order(runs: [Run]) -> Bool {
  every later in 0..runs.size {
    every earlier in 0..later { runs[earlier].end < runs[later].start }
  }
}

internal spec fn are_all_true(flags: [Bool], start: Int, end: Int) -> Bool {
  every index in start..end { flags.get(index) == true }
}

expect find_runs([false, false]).is_empty()

expect find_runs([true, true, false, false, true])
  == [Run { start: 0, end: 2 }, Run { start: 4, end: 5 }]
