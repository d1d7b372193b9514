// Guesses how much work some letters will lead to, from what the last ones did.
//
// Their number alone doesn't say whether threads would help. A letter may lead to a whole group of
// objects, or to one node of a list, which is quicker to mark than to put in the mail.

// The unit of effort is looking at one link. A letter's object is fetched while others are being
// marked, but the tracer often has to wait for one that it finds by a link.
pub const for_letter = 8
pub const for_finding = 96

// With about this much in hand, threads gain more than their mail costs.
pub const worth_threads = 100_000

const remembered_letters = 512

// `recent` is the effort that about the last `remembered_letters` led to. It starts out high, so
// that a graph gets threads until it turns out to be thin.
pub type Forecast { recent: Size = worth_threads }

pub fn Forecast.new() -> Forecast { Forecast {} }

// Takes in that delivering `letters` letters cost a tracer `effort`.
pub fn Forecast.learn(edit self, letters: Size, effort: Size) {
  @recent = (@recent + effort) * remembered_letters / (remembered_letters + letters)
}

pub fn Forecast.effort_for(self, letters: Size) -> i128 {
  i128(letters) * (for_letter * remembered_letters + @recent) / remembered_letters
}
