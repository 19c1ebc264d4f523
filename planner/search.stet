// Improves a draft by simulated annealing, and reports as it goes.

import random { Rng }
import ./draft { Draft, Score, no_horizon }
import ./job { Job }
import ./rebuild
import /model/options { Options, Progress }

const report_every = 100

// The caller may stop at any time, so the search cools quickly at first, and then starts again from
// its best draft and takes twice as long. Each cooling begins just after a report.
const first_cooling = 5 * report_every

// The temperatures, as multiples of the driving for each farm.
const hot = 2.0
const cold = 0.1

// Returns the best draft found by the time that the iterations run out or `watch` returns false.
// Any report may be the last, so the best draft is settled before each one. If that rescues a
// tanker, the job's crews change.
pub fn improve(
  edit job: Job,
  take first: Draft,
  options: Options,
  watch: fn(Progress) -> Bool,
) -> Draft {
  has_choices = job.farms.size > 0 and job.fleet.crews.size > 0
  iterations = if has_choices { options.iterations } else { 0 }
  var rng = random.new(options.seed), best = Scored.of(job, first), current = copy best
  var cooling = Cooling { from: 0, length: 0, scale: 0.0 }, horizon = no_horizon, done = 0

  loop {
    if done % report_every == 0 or done == iterations {
      is_new = not best.is_settled
      best.settle(job)
      if is_new and best.draft.rescue_tankers(edit job, options) {
        best.score = best.draft.score(job)
        current = Scored.of(job, best.draft.up_to(job, horizon))
      }

      if not watch(best.draft.progress(job, done)) or done == iterations { break }

      // A rescue may have given the last crews' hours to late finishes.
      if job.fleet.crews.is_empty() { break }

      if done == cooling.from + cooling.length {
        cooling = cooling.next(iterations, best.draft.driving_per_farm(job))
      }

      next = if cooling.is_ending(done) { no_horizon } else { best.draft.horizon(job) }
      if done == cooling.from or next != horizon {
        horizon = next
        current = Scored.of(job, best.draft.up_to(job, horizon))
      }
    }

    candidate = Scored.of(job, rebuild.rebuilt(job, current.draft, horizon, edit rng))
    if is_accepted(candidate.score, current.score, cooling.temperature(done), edit rng) {
      if candidate.score < best.score { best = copy candidate }
      current = candidate
    }

    done += 1
  }

  best.draft
}

type Scored { draft: Draft, score: Score, is_settled: Bool = false }

fn Scored.of(job: Job, take draft: Draft) -> Scored { Scored { score: draft.score(job), draft } }

fn Scored.settle(edit self, job: Job) {
  if @is_settled { return }
  @draft.settle(job)
  (@score, @is_settled) = (@draft.score(job), true)
}

// Longer rounds are sometimes accepted, to get out of a rut. A worse loss of milk never is.
fn is_accepted(candidate: Score, current: Score, temperature: F64, edit rng: Rng) -> Bool {
  if candidate.losses != current.losses { return candidate.losses < current.losses }
  F64(candidate.cost - current.cost) <= -temperature * (1.0 - rng.float()).ln()
}

// One fall from hot to cold, over some iterations.
type Cooling { from: Int, length: Int, scale: F64 }

// The last cooling is stretched, so that it ends with the search.
fn Cooling.next(self, iterations: Int, scale: F64) -> Cooling {
  from = @from + @length
  length = max(2 * @length, first_cooling)
  Cooling {
    from,
    length: if (iterations - from) / 3 < length { iterations - from } else { length },
    scale,
  }
}

// The last quarter of a cooling has no horizon, so that later milk gets whatever room is left.
fn Cooling.is_ending(self, iteration: Int) -> Bool { iteration - @from >= @length / 4 * 3 }

fn Cooling.temperature(self, iteration: Int) -> F64 {
  @scale * hot * (cold / hot).pow(F64(iteration - @from) / F64(@length))
}
