// Checks how failures read as text.
import bandit { FadeError, ReportError, RequestError, ScoreError, SkipError }

expect "{RequestError.wrong_option_size("c", 2, 1)}" == "option c has 1 feature, and needs 2"
expect "{ReportError.out_of_range}" == "the reward is outside the bandit's reward_range"
expect "{SkipError.backward}" == "that id is below the next one, and ids can only rise"
expect "{FadeError.bad_keep}" == "keep has to be a number from 0 to 1"

expect "{ScoreError.no_reward(7)}"
  == "decision 7 has no reward, so say how to treat unreported decisions"
