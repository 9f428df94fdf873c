// The conversations that the household has been avoiding.
import ./house { Who }

// A talk needs its two people alone in a room, and can't happen before the one that it's `after`.
pub table Talk | first: Who | second: Who | after: Talk? = none {
  bench        | :martin    | :albert
  job          | :ruth      | :martin     | :bench
  offer        | :ruth      | :martin     | :job
  park         | :martin    | :nell
  rock_pools   | :ruth      | :nell
  edie         | :nell      | :albert
  burden       | :ruth      | :albert     | :edie
}

pub fn Talk.involves(self, who: Who) -> Bool { who == @first or who == @second }

pub fn Talk.is_ready(self, said: [Talk]) -> Bool {
  // Three of them wait for another, and the rest only for a chance.
  claim result
    == (not said.has(self) and match self {
      :job => said.has(:bench)
      :offer => said.has(:job)
      :burden => said.has(:edie)
      else => true
    })

  not said.has(self) and (@after is not some(earlier) or said.has(earlier))
}

expect Talk.bench.is_ready([]) and not Talk.bench.is_ready([:bench])
expect not Talk.job.is_ready([]) and Talk.job.is_ready([:bench])

test "any two people have something to say to each other" {
  a = each(Who.all)
  b = each(Who.all)
  expect Talk.all.any(talk => talk.involves(a) and talk.involves(b))
}
