// Fades, and how much each decision counts after them.
part of bandit

pub type FadeError = bad_keep | overflow

pub FadeError is Shown {
  fn text(self) -> Text {
    match self {
      :bad_keep => "keep has to be a number from 0 to 1"
      :overflow => "the fade would make the fit too large for an F64"
    }
  }
}

// Multiplies the freshness of every decision so far by `keep`, so that its reward counts for less,
// even if it has yet to arrive.
pub fn Bandit.fade(edit self, keep: F64) fails FadeError {
  claim (fails :bad_keep) == not (0.0 <= keep <= 1.0)
  claim if keep == 1.0 { succeeds }
  claim if fails or keep == 1.0 { identical(self, old self) }

  // The log, the ids, the settings, the draws to come and the count of rewards stay as they were.
  claim identical(self, Bandit { ..old self, model: @model, fading: @fading })
  claim @rewards_learned() == (old self).rewards_learned()

  claim if succeeds and keep == 0.0 {
    @model.has_fit_of(
      Model(@settings.situation_size, @settings.option_size, @settings.regularization)
    )
  }

  claim never panics

  if not (0.0 <= keep <= 1.0) { fail :bad_keep }
  if keep == 1.0 { return }
  faded = (@fading else Fading(@model.observations)).faded(keep) else fail :overflow

  // Once no reward has any freshness, all that the fit could keep is rounding.
  fit_keep = if faded.fresh_rewards() == 0.0 { 0.0 } else { keep }
  if not @model.fade(fit_keep, @settings.regularization) { fail :overflow }
  @fading = faded
}

// Returns how much a logged decision counts, from 1 when it's made down to 0.
pub fn Bandit.freshness(self, id: Int) -> F64? {
  claim (result is none) == (@decision(id) is none)

  @freshness_at(try @position(id))
}

// Returns the total freshness of the decisions that it has learned from, removed ones included.
pub fn Bandit.fresh_rewards(self) -> F64 {
  if @fading is some(faded) { faded.fresh_rewards() } else { F64(@model.observations) }
}

fn Bandit.freshness_at(self, at: Int) -> F64 {
  proved require 0 <= at < @log.size

  faded = @fading else return 1.0
  older = @log.size - @kept_at_choices.size
  faded.freshness(if at < older { unfaded } else { @kept_at_choices[at - older] })
}

fn Bandit.all_freshness(self) -> List<F64> { List.filled_by(@log.size, at => @freshness_at(at)) }
